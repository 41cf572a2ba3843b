// The two studios that scenes start from. Tests name their pieces and languages, and not their ids.
// A piece's name always means the same piece, so a test that needs another adds or ticks it itself.
import calls { Edit, ExportCall }
import test_tabs { BrowserTab }
import server/scenarios { TestClient, wait }
import ../../share/kinds { Kind }
import ../ads
import ../assembly
import ../campaigns { Summary }
import ../languages
import ../orders { Receipt, Terms }
import ../people { invited }
import ../pieces { Details }
import ../readiness { Video }
import ../recipe { Choice }
import ./requests { terms_of }

// Ada is an artist, and Mia and Max are marketers.
pub data Studio { ada: TestClient, mia: TestClient, max: TestClient, ids: Map<Text, Text> = Map() }

// The languages are English, German and Japanese.
//
//     Openings         Dragon (made in English), Rescue (not made)
//     Gameplay scenes  Boss (wordless and made), Puzzle (wordless, but only planned)
//     Closing cards    Install (made in English and German), Bonus (not made)
pub fn open_studio() -> Studio {
  var studio = hire()
  for name in ["English", "German", "Japanese"] { studio.add_language(name) }
  for name in ["Dragon", "Rescue"] { studio.add_piece(:opening, Details { name }) }
  studio.add_piece(:scene, Details { name: "Boss", is_wordless: true })
  studio.add_piece(:scene, Details { name: "Puzzle", is_wordless: true }, is_planned: true)
  for name in ["Install", "Bonus"] { studio.add_piece(:closing, Details { name }) }
  for video in ["Dragon English", "Install English", "Install German"] { studio.tick(video) }
  studio
}

// Every ad is ready here. The languages are English and German, and all the pieces are wordless and
// made: the openings Hook and Chase, the scene Boss, and the closing cards Logo and Badge.
pub fn open_wordless_studio() -> Studio {
  var studio = hire()
  for name in ["English", "German"] { studio.add_language(name) }
  for name in ["Hook", "Chase"] {
    studio.add_piece(:opening, Details { name, is_wordless: true })
  }

  studio.add_piece(:scene, Details { name: "Boss", is_wordless: true })
  for name in ["Logo", "Badge"] {
    studio.add_piece(:closing, Details { name, is_wordless: true })
  }

  studio
}

// Mia's Spring has #1 in English and #2 in German.
pub fn spring_with_two_ads() -> Studio {
  studio = open_wordless_studio()
  studio.order(studio.mia, "Hook Boss Logo English,German", terms_of("Spring", "2030-03-20"))
  studio
}

// Mia's Spring has #1 (Dragon, English), #2 (Dragon, Japanese), #3 (Rescue, English) and #4
// (Rescue, Japanese). Her Launch has #1 and #2, and Max's spring has #4.
pub fn spring_and_launch() -> Studio {
  studio = open_studio()
  studio.order(
    studio.mia,
    "Dragon,Rescue Boss Install English,Japanese",
    terms_of("Spring", "2030-03-20"),
  )
  wait(1s)
  launch = studio.ordering("Dragon Boss Install English,Japanese", terms_of("Launch", "2030-03-05"))
  expect studio.mia.send(launch) == Receipt { placed: 2 }
  studio.order(studio.max, "Rescue Boss Install Japanese", terms_of("spring", "2030-04-01"))
  studio
}

fn hire() -> Studio {
  Studio {
    ada: invited("ada", :artist).0,
    mia: invited("mia", :marketer).0,
    max: invited("max", :marketer).0,
  }
}

pub fn Studio.add_language(edit self, name: Str) {
  @ids[name] = @ada.send(Server.languages.add(name))
}

pub fn Studio.add_piece(edit self, kind: Kind, details: Details, is_planned: Bool = false) {
  @ids[details.name] = @ada.send(Server.pieces.add(kind, details, is_planned))
}

// Names for many pieces or languages, such as L0, L1 and L2.
pub fn numbered(letter: Str, count: Size) -> List<Text> {
  List.filled_by(count, n => "{letter}{n}")
}

pub fn Studio.id(self, name: Str) -> Text { @ids.get(name) else panic("there's no {name}") }

// Reads "Dragon German", or just "Puzzle" for a wordless piece.
pub fn Studio.video(self, names: Str) -> Video {
  (piece, language) = names.cut(' ')
  name = language else return Video { piece_id: @id(piece), version: :wordless }
  Video { piece_id: @id(piece), version: :in_language(@id(name)) }
}

pub fn Studio.tick(self, video: Str, is_made: Bool = true) {
  @ada.send(Server.pieces.set_made(@video(video), is_made))
}

pub fn Studio.retire(self, piece: Str) { @ada.send(Server.pieces.set_retired(@id(piece), true)) }

// Reads "Dragon,Rescue Boss Install English,German", which is four ads.
pub fn Studio.choice(self, names: Str) -> Choice {
  lists = names.split(' ').list().map(list => list.split(',').list().map(name => @id(name)))
  Choice { openings: lists[0], scenes: lists[1], closings: lists[2], languages: lists[3] }
}

pub fn Studio.ordering(self, names: Str, terms: Terms = Terms {}) -> ExportCall<Receipt> {
  Server.orders.place(@choice(names), terms)
}

pub fn Studio.order(self, marketer: TestClient, names: Str, terms: Terms = Terms {}) {
  _ = marketer.send(@ordering(names, terms))
}

// Who has an order for this ad.
pub fn Studio.marketers(self, number: Int) -> Text {
  @ada.send(Server.ads.sheet(number)).ad.marketers
}

// The title has to be spelled just as it's listed.
pub fn Studio.campaign(self, title: Str) -> Summary {
  listed = @ada.send(Server.campaigns.list(false, true))
  listed.first_where(it => it.title == title) else panic("there's no {title}")
}

pub fn Studio.open_campaign(self, person: TestClient, title: Str) -> BrowserTab {
  campaign = @campaign(title)
  person.open_tab("/campaigns/{campaign.owner_id}/{campaign.id}")
}

pub fn Studio.assemble(self, number: Int, location: Str) {
  @ada.send(Server.assembly.mark([number]))
  at = @ada.send(Server.ads.sheet(number)).ad.assembled_at else panic("it was just marked")
  _ = @ada.send(Server.assembly.set_location(number, at, Edit.of("", location)))
}
