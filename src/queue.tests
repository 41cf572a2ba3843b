import tasks
import test_tabs { css, wait }
import server/scenarios
import ./assembly
import ./main { play }
import ./people { invited }
import ./pieces
import ./ads
import ./languages
import ./support/pages { table_rows }
import ./support/requests { canceling_orders, due_on }
import ./support/studio { open_studio, Studio }

with scenarios

fn scores(studio: Studio) -> List<Text> {
  studio.mia.send(Server.queue.list()).jobs.map(job => "{job.title} {job.finishes}+{job.helps}")
}

test "a wordless piece is ranked once for all languages, and another once for each" {
  play(() => {
    studio = open_studio()
    studio.tick("Dragon German")
    studio.order(studio.mia, "Rescue Boss Install English,German")
    studio.order(studio.mia, "Dragon Puzzle Install English,German,Japanese")
    expect scores(studio) == [
      "Puzzle 2+1",
      "Rescue in English 1+0",
      "Rescue in German 1+0",
      "Dragon in Japanese 0+1",
      "Install in Japanese 0+1",
    ]
  })
}

test "an ad counts once while anyone wants it, and not once it's canceled or assembled" {
  play(() => {
    studio = open_studio()
    studio.order(studio.mia, "Dragon Boss Install German")
    studio.order(studio.max, "Dragon Boss Install German")
    expect scores(studio) == ["Dragon in German 1+0"]
    studio.mia.send(canceling_orders(studio.mia, [1]))
    expect scores(studio) == ["Dragon in German 1+0"]
    studio.max.send(canceling_orders(studio.max, [1]))
    expect scores(studio).is_empty()

    studio.order(studio.mia, "Dragon Boss Install English")
    studio.ada.send(Server.assembly.mark([2]))
    studio.tick("Boss", is_made: false)
    expect scores(studio).is_empty()
  })
}

test "of videos that tie, the one that's due first goes first, and a date beats none" {
  play(() => {
    studio = open_studio()
    studio.order(studio.mia, "Dragon Boss Bonus English")
    studio.order(studio.mia, "Rescue Boss Install English", due_on("9999-01-01"))
    studio.order(studio.mia, "Dragon Boss Install German", due_on("2027-12-31"))
    expect scores(studio)
      == ["Dragon in German 1+0", "Rescue in English 1+0", "Bonus in English 1+0"]
  })
}

// The ranking is a promise, so this follows it to the end, and holds it to each one.
test "making a video readies exactly as many ads as the ranking said" {
  play(() => {
    (studio, position) = (open_studio(), each(0, 1, 3))
    studio.order(studio.mia, "Dragon,Rescue Boss,Puzzle Install,Bonus English,German,Japanese")
    studio.order(studio.max, "Rescue Puzzle Install,Bonus German")
    var ready = 1
    loop {
      jobs = studio.ada.send(Server.queue.list()).jobs
      if jobs.is_empty() { break }
      job = jobs[position % jobs.size]
      studio.ada.send(Server.pieces.set_made(job.video, true))
      ready += job.finishes
      expect studio.mia.send(Server.ads.board(:ready, false)).ads.size == ready
    }

    expect ready == 24
  })
}

// ## Through the page

// Four ads are waiting. Two lack only Puzzle, one only Rescue in German, and one lacks both.
fn busy_studio() -> Studio {
  studio = open_studio()
  studio.tick("Dragon German")
  studio.order(studio.mia, "Rescue Boss Install German", due_on("2027-03-20"))
  studio.order(studio.mia, "Dragon Puzzle Install English,German")
  studio.order(studio.max, "Rescue Puzzle Install German", due_on("2027-03-10"))
  studio.order(studio.max, "Dragon Boss,Puzzle Install English")
  studio
}

test "an artist reads the ranking, ticks off its first video, and undoes that" with test_tabs {
  play(() => {
    tab = busy_studio().ada.open_tab("/next")
    expect tab.has_text(css("hgroup"), "4 ads are waiting for 2 videos.")
    at_first: List<Text> = [
      "1 Puzzle Gameplay scene | Wordless, for all | 2 ads | 1 more | Mar 10",
      "2 Rescue Opening | German | 1 ad | 1 more | Mar 10",
    ]
    expect without_buttons(table_rows(tab)) == at_first
    expect tab.count(css("tr:first-child progress[value='2'][max='2']")) == 1
    expect tab.count(css("tr:last-child progress[value='1'][max='2']")) == 1

    tab.click("Tick off Puzzle")
    expect without_buttons(table_rows(tab)) == ["1 Rescue Opening | German | 2 ads | Mar 10"]
    tab.click("Undo")
    expect without_buttons(table_rows(tab)) == at_first

    tab.click("Tick off Puzzle")
    tab.click("Tick off Rescue in German")
    expect tab.is_visible("No ad is waiting for a piece.")
  })
}

fn without_buttons(rows: [Text]) -> List<Text> {
  rows.map(row => row.replace(" | I'll make it | Made", ""))
}

test "a marketer follows a video to the ads that lack it, but can't tick it off" with test_tabs {
  play(() => {
    studio = busy_studio()
    studio.order(studio.mia, "Rescue Boss Install English")
    tab = studio.mia.open_tab("/next")
    expect not tab.is_visible("Tick off Puzzle")
    tab.click("Ads waiting for Rescue in German")
    expect tab.texts(css(".row-link")) == ["#4", "#1"]
    tab.back()
    tab.click("Ads waiting for Puzzle")
    expect tab.texts(css(".row-link")) == ["#4", "#2", "#3"]
  })
}

test "the list of pieces says how many ads are waiting for each video" with test_tabs {
  play(() => {
    tab = busy_studio().mia.open_tab("/pieces")
    expect tab.texts(css("[aria-label='Videos of Rescue'] label"))
      == ["English", "German 2 waiting", "Japanese"]
    expect tab.texts(css(".wanted b")) == ["2 waiting", "3 waiting"]
  })
}

fn banner(studio: Studio) -> List<Text> { studio.mia.open_tab("/").texts(css(".banner p")) }

test "the first screen names the video at the top of the ranking" with test_tabs {
  play(() => {
    studio = open_studio()
    expect banner(studio).is_empty()
    studio.order(studio.mia, "Rescue Puzzle Install English,German")
    expect banner(studio) == ["Puzzle is needed by 2 ads. No one video would finish an ad."]
    studio.order(studio.mia, "Rescue Boss Install German")
    expect banner(studio) == ["Rescue in German would finish 1 ad."]
  })
}

test "a new studio is told which list to begin with" with test_tabs {
  play(() => {
    (ada, _) = invited("ada", :artist)
    tab = ada.open_tab("/")
    expect tab.is_visible("To begin, an artist adds the languages that ads come in.")
    _ = ada.send(Server.languages.add("English"))
    _ = ada.send(Server.pieces.add(:opening, pieces.Details { name: "Dragon" }))
    tab.reload()
    expect tab.has_text(css(".banner"), "until an artist has listed some gameplay scenes.")
  })
}

// ## Who is making what

test "an artist starts on a video, and another takes it over" with test_tabs {
  play(() => {
    studio = busy_studio()
    adas = studio.ada.open_tab("/next")
    adas.click("Start on Puzzle")
    expect adas.texts(css("td .badge")) == ["You"]
    expect studio.mia.open_tab("/next").texts(css("td .badge")) == ["ada"]

    arts = invited("art", :artist).0.open_tab("/next")
    expect not arts.is_visible("Start on Puzzle")
    arts.click("Hand back Puzzle")
    arts.click("Yes, hand it back")
    arts.click("Start on Puzzle")
    adas.reload()
    expect adas.texts(css("td .badge")) == ["art"]
  })
}

test "Undo gives a video back to the artist who had started on it" with test_tabs {
  play(() => {
    studio = busy_studio()
    studio.ada.send(Server.queue.start(studio.video("Puzzle")))
    arts = invited("art", :artist).0.open_tab("/next")
    arts.click("Tick off Puzzle")
    arts.click("Undo")
    expect arts.texts(css("td .badge")) == ["ada"]
  })
}

test "Undo doesn't take away a tick that another artist made first" with test_tabs {
  play(() => {
    studio = busy_studio()
    arts = invited("art", :artist).0.open_tab("/next")
    arts.set_network(:late_request(3s), only: "pieces/set_made")
    arts.click("Tick off Puzzle")
    studio.tick("Puzzle")
    wait(5s)
    arts.click("Undo")
    wait(5s)
    expect scores(studio) == ["Rescue in German 2+0"]
    expect arts.is_visible("ada ticked that off first, so it stays ticked.")
  })
}

test "of two artists who start on a video at once, one is told that it's taken" {
  play(() => {
    studio = busy_studio()
    artists = [copy studio.ada, invited("art", :artist).0]
    starting = Server.queue.start(studio.video("Puzzle"))
    simulate(only: [], () => {
      replies = tasks.map_index(2, i => artists[i].post_call(starting))
      expect replies.count(reply => reply.status() == 200) == 1
      expect replies.count(reply => reply.contains("has already started on that.")) == 1
    })
  })
}

test "an old screen can't start on a video that's made, or hand back someone's new start" {
  play(() => {
    (studio, (art, _)) = (busy_studio(), invited("art", :artist))
    starting = Server.queue.start(studio.video("Puzzle"))
    studio.ada.send(starting)
    seen = studio.ada.send(Server.queue.list()).jobs[0].start else panic("Ada has started")
    studio.tick("Puzzle")
    expect art.send(starting) fails e and e.message == "ada has already made that."

    studio.tick("Puzzle", is_made: false)
    art.send(starting)
    expect studio.ada.send(Server.queue.hand_back(Seen.of(seen))) fails e
      and e.code == "changed_elsewhere"
  })
}
