import tasks
import test_tabs { BrowserTab, becomes_true, css, wait }
import server/scenarios { TestClient }
import ./main { play }
import ./people { invited }
import ./languages
import ./support/studio { numbered, open_studio, open_wordless_studio }

with scenarios

fn add_by_form(tab: BrowserTab, kind: Str, name: Str) {
  tab.click("Add {kind}")
  tab.type("Name", name)
  tab.click("Add")
}

fn names_under(tab: BrowserTab, heading: Str) -> List<Text> {
  tab.texts(css("section[aria-label='{heading}'] li strong"))
}

test "each piece is listed under its kind, where no two have one name" with test_tabs {
  play(() => {
    tab = invited("ada", :artist).0.open_tab("/pieces")
    expect tab.is_visible("There are no closing cards yet.")
    add_by_form(tab, "opening", "Dragon")
    add_by_form(tab, "gameplay scene", "Dragon")
    add_by_form(tab, "opening", "Rescue")
    add_by_form(tab, "opening", "dragon ")
    expect tab.is_visible("Dragon is already on the list.")
    tab.click("Cancel")
    expect names_under(tab, "Openings") == ["Dragon", "Rescue"]
    expect names_under(tab, "Gameplay scenes") == ["Dragon"]

    tab.type("Find a piece", "resc")
    expect tab.texts(css("li strong")) == ["Rescue"]
  })
}

test "a piece's name is taken even if it's typed with an extra space or an invisible character" {
  play(() => {
    (ada, _) = invited("ada", :artist)
    _ = ada.send(Server.pieces.add(:scene, Details { name: "Boss fight" }))
    name = each("Boss  fight", "Boss\u{a0}fight", "Boss fight\u{200b}")
    expect ada.send(Server.pieces.add(:scene, Details { name })) fails e
      and e.message == "Boss fight is already on the list."
  })
}

test "an artist edits a piece, retires it and brings it back" with test_tabs {
  play(() => {
    tab = invited("ada", :artist).0.open_tab("/pieces")
    add_by_form(tab, "opening", "Dragon")
    tab.click("More for Dragon")
    tab.click("Edit")
    tab.type("Name", "Wyvern")
    tab.type("Where its videos are kept", "https://drive.example/wyvern")
    tab.click("Save")
    expect tab.attribute("Videos", "href") == "https://drive.example/wyvern"

    tab.click("More for Wyvern")
    tab.click("Retire from new orders")
    expect names_under(tab, "Openings").is_empty()
    tab.click("Show retired")
    tab.click("More for Wyvern")
    tab.click("Bring back")
    tab.click("Show retired")
    expect names_under(tab, "Openings") == ["Wyvern"]
  })
}

test "an edit from an old screen doesn't undo another artist's" {
  play(() => {
    ((ada, _), (art, _)) = (invited("ada", :artist), invited("art", :artist))
    seen = Details { name: "Dragon" }
    id = ada.send(Server.pieces.add(:opening, seen))
    _ = ada.send(Server.pieces.update(id, Edit.of(seen, Details { name: "Wyvern" })))
    late = Server.pieces.update(id, Edit.of(seen, Details { ..seen, note: "Louder" }))
    expect art.send(late) fails e and e.code == "changed_elsewhere"
  })
}

test "a marketer can read the list, and a script in a location is only text" with test_tabs {
  play(() => {
    dragon = Details { name: "Dragon", location: "javascript:alert(1)" }
    _ = invited("ada", :artist).0.send(Server.pieces.add(:opening, dragon))
    tab = invited("mia", :marketer).0.open_tab("/pieces")
    expect tab.texts(css("li code")) == ["javascript:alert(1)"]
      and tab.count(css("a.location")) == 0
    expect not tab.is_visible("Add opening") and not tab.is_visible("More for Dragon")
  })
}

// ## A long list

// Each kind has 23 pieces, such as "opening 0". With 15 languages, a page has 10 of them.
fn open_long_list() -> (TestClient, BrowserTab) {
  (ada, _) = invited("ada", :artist)
  for n in 0..15 { _ = ada.send(Server.languages.add("L{n}")) }
  for kind in Kind.all {
    for name in names_of(kind) { _ = ada.send(Server.pieces.add(kind, Details { name })) }
  }

  (copy ada, ada.open_tab("/pieces"))
}

fn names_of(kind: Kind) -> List<Text> { List.filled_by(23, n => "{kind.name} {n}") }

fn next_page(kind: Kind) -> Text {
  css("section[aria-label='{kind.plural}'] [aria-label='Next page']")
}

test "every piece can be reached without searching, and found from any page" with test_tabs {
  play(() => {
    (_, tab) = open_long_list()
    for kind in Kind.all {
      var reached = names_under(tab, kind.plural)
      for _ in 0..2 {
        tab.click(next_page(kind))
        reached += names_under(tab, kind.plural)
      }

      expect reached == names_of(kind)
    }

    tab.type("Find a piece", "scene 3")
    expect tab.texts(css("li strong")) == ["scene 3"]
    tab.type("Find a piece", "scene")
    expect tab.texts(css("li strong")) == names_of(:scene)[..10]
  })
}

test "a page has more pieces when fewer languages are shown" with test_tabs {
  play(() => {
    var studio = open_wordless_studio()
    for name in numbered("L", 8) { studio.add_language(name) }
    for name in numbered("O", 14) { studio.add_piece(:opening, Details { name }) }
    tab = studio.ada.open_tab("/pieces")
    expect names_under(tab, "Openings").size == 15
    studio.ada.send(Server.languages.set_retired(studio.id("German"), true))
    wait(15s)
    expect names_under(tab, "Openings").size == 16
    tab.click("Show retired")
    expect names_under(tab, "Openings").size == 15
  })
}

test "a page stays as it's ticked, and gives way once its pieces are retired" with test_tabs {
  play(() => {
    (ada, tab) = open_long_list()
    for _ in 0..2 { tab.click(next_page(:opening)) }
    tab.click("opening 22 in L14")
    wait(15s)
    expect tab.is_checked("opening 22 in L14")
    for piece in ada.send(Server.pieces.list())[20..23] {
      ada.send(Server.pieces.set_retired(piece.id, true))
    }

    wait(15s)
    expect names_under(tab, "Openings") == names_of(:opening)[10..20]
  })
}

test "a piece's form stays open if it's moved off the page, and closes if it's retired"
    with test_tabs {
  play(() => {
    (ada, tab) = open_long_list()
    tab.click(next_page(:opening))
    tab.click("More for opening 10")
    tab.click("Edit")
    tab.type("Name", "Hook")
    ada.send(Server.pieces.set_retired(ada.send(Server.pieces.list())[0].id, true))
    wait(15s)
    tab.click("Save")
    expect ada.send(Server.pieces.list())[10].details.name == "Hook"

    tab.click("More for opening 11")
    tab.click("Edit")
    ada.send(Server.pieces.set_retired(ada.send(Server.pieces.list())[11].id, true))
    wait(15s)
    tab.click("Show retired")
    expect tab.is_visible("opening 11") and tab.count(css("dialog")) == 0
  })
}

test "a piece that's just been added is in view, even if a search would hide it" with test_tabs {
  set_time_limit(3m)
  play(() => {
    (_, tab) = open_long_list()
    tab.resize(390, 700)
    (kind, typed, left) =
      each(("closing card", "", ""), ("opening", "scene", ""), ("opening", "e", "e"))
    tab.type("Find a piece", typed)
    add_by_form(tab, kind, "Seal")
    wait(1s)
    row = tab.bounding_box(css("li:has([aria-label='Videos of Seal'])"))
    (top_bar, bottom_bar) =
      (tab.bounding_box(css(".shell > header")), tab.bounding_box(css(".shell > header nav")))
    expect row.y >= top_bar.y + top_bar.height and row.y + row.height <= bottom_bar.y + 1.0
    expect tab.value("Find a piece") == left
  })
}

// ## Ticks

test "an artist ticks one language, and a marketer sees that but can't change it" with test_tabs {
  play(() => {
    ((ada, _), (mia, _)) = (invited("ada", :artist), invited("mia", :marketer))
    for name in ["English", "German"] { _ = ada.send(Server.languages.add(name)) }
    (tab, watcher) = (ada.open_tab("/pieces"), mia.open_tab("/pieces"))
    add_by_form(tab, "opening", "Dragon")
    tab.click("Dragon in German")
    wait(15s)
    expect watcher.is_checked("Dragon in German") and not watcher.is_checked("Dragon in English")
    expect watcher.is_disabled("Dragon in German")

    tab.click("Dragon in German")
    expect becomes_true(15s, () => not watcher.is_checked("Dragon in German"))
  })
}

test "the keyboard shows who ticked a video, to an artist and to a marketer" with test_tabs {
  play(() => {
    studio = open_studio()
    (reader, stops_before) = each((copy studio.ada, 1), (copy studio.mia, 0))
    tab = reader.open_tab("/pieces")
    tab.focus("Find a piece")
    for _ in 0..=stops_before { tab.press("tab") }
    wait(1s)
    expect tab.texts(css("[role=tooltip]")) == ["Ticked by ada, Mar 1, 2027"]
  })
}

test "a wordless piece has one tick, which is on unless it's only planned" with test_tabs {
  play(() => {
    (tab, is_planned) = (invited("ada", :artist).0.open_tab("/pieces"), each(false, true))
    tab.click("Add gameplay scene")
    tab.type("Name", "Boss fight")
    tab.click("Wordless")
    if is_planned { tab.click("Its video isn't made yet") }
    tab.click("Add")
    expect tab.is_checked("Boss fight in every language") != is_planned
  })
}

test "a piece that's edited to be wordless, and back, has its old ticks" with test_tabs {
  play(() => {
    tab = open_studio().ada.open_tab("/pieces")
    tab.click("More for Dragon")
    tab.click("Edit")
    tab.click("Wordless")
    tab.type("Name", "rescue")
    tab.click("Save")
    expect tab.is_visible("Rescue is already on the list.")
    tab.type("Name", "Dragon")
    tab.click("Save")
    expect tab.is_checked("Dragon in every language")

    tab.click("More for Dragon")
    tab.click("Edit")
    tab.click("Wordless")
    tab.click("Save")
    expect tab.is_checked("Dragon in English") and not tab.is_checked("Dragon in German")
  })
}

test "artists who tick one piece at once, in different languages, lose no tick" {
  play(() => {
    studio = open_studio()
    artists = [copy studio.ada, invited("art", :artist).0]
    videos = [studio.video("Rescue German"), studio.video("Rescue Japanese")]
    simulate(only: [], () => {
      _ = tasks.map_index(2, i => artists[i].post_call(Server.pieces.set_made(videos[i], true)))
      rescue = copy studio.mia.send(Server.pieces.list())[1]
      expect rescue.ticks.map(it => it.artist).sorted() == ["ada", "art"]
    })
  })
}

test "a tick shows at once, and goes back if it can't be saved" with test_tabs {
  play(() => {
    (ada, _) = invited("ada", :artist)
    _ = ada.send(Server.languages.add("German"))
    tab = ada.open_tab("/pieces")
    add_by_form(tab, "opening", "Dragon")
    tab.set_network(:offline)
    tab.click("Dragon in German")
    expect tab.is_checked("Dragon in German")
    wait(1m)
    expect not tab.is_checked("Dragon in German")
  })
}

test "a tick is refused if the piece doesn't need that version" {
  play(() => {
    (ada, _) = invited("ada", :artist)
    german = ada.send(Server.languages.add("German"))
    dragon = ada.send(Server.pieces.add(:opening, Details { name: "Dragon" }))
    boss = ada.send(Server.pieces.add(:scene, Details { name: "Boss", is_wordless: true }))
    expect ada.send(tick(dragon, :wordless)) fails e and e.message.starts_with("Dragon has words")
    expect ada.send(tick(boss, :in_language(german))) fails e
      and e.message.starts_with("Boss is wordless")
    expect ada.send(tick(dragon, :in_language("klingon"))) fails e and e.kind is :not_found
  })
}

fn tick(piece_id: Str, version: Version) -> calls.ExportCall<()> {
  Server.pieces.set_made(Video { piece_id, version }, true)
}
