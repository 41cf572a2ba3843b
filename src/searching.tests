// Searching the tables.
import calls { Seen }
import test_tabs { BrowserTab, css }
import server/scenarios { wait }
import ./account { signed_in }
import ./main { play }
import ./people { disable_and_set_aside, id_of, invited }
import ./pieces
import ./queue
import ./support/pages { table_rows }
import ./support/requests { terms_of }
import ./support/studio { numbered, open_wordless_studio, Studio }

with scenarios, test_tabs

// The ads with Puzzle are #3 and #4, and those in German are #2 and #4.
fn spring_with_puzzle() -> Studio {
  var studio = open_wordless_studio()
  studio.add_piece(:scene, pieces.Details { name: "Puzzle", is_wordless: true }, is_planned: true)
  studio.order(studio.mia, "Hook Boss,Puzzle Logo English,German", terms_of("Spring", "2030-03-20"))
  studio
}

fn search(tab: BrowserTab, typed: Str) {
  tab.type(css("input[type=search]"), typed)
  wait(1s)
}

fn links_found(tab: BrowserTab, typed: Str) -> List<Text> {
  search(tab, typed)
  tab.texts(css("tbody a"))
}

test "an ad is found by its number and by what it lacks, as they're shown" {
  play(() => {
    studio = spring_with_puzzle()
    tab = if each(true, false) {
      studio.mia.open_tab("/")
    } else {
      studio.open_campaign(studio.mia, "Spring")
    }

    expect links_found(tab, "#3") == ["#3"]
    for typed in ["Lacks", "waiting"] { expect links_found(tab, typed) == ["#3", "#4"] }
    expect links_found(tab, "German") == ["#2", "#4"]
    for typed in ["spring", "mia", "2030-03-20"] { expect links_found(tab, typed).size == 4 }
    expect links_found(tab, "late").is_empty()
  })
}

test "a wordless video is found by that word, and no other is" {
  play(() => {
    var studio = spring_with_puzzle()
    studio.add_piece(:opening, pieces.Details { name: "Speech" })
    studio.order(studio.mia, "Speech Boss Logo German", terms_of("Spring", ""))
    is_campaign = each(false, true)
    tab = if is_campaign {
      studio.open_campaign(studio.ada, "Spring")
    } else {
      studio.ada.open_tab("/next")
    }

    if is_campaign { tab.click(css("[role=tab] .waiting")) }
    expect links_found(tab, "wordless") == ["Puzzle"]
    expect links_found(tab, "German") == ["Speech"]
  })
}

test "the search, the order and the page are in the address" {
  play(() => {
    var studio = open_wordless_studio()
    spoken = numbered("L", 30)
    for name in spoken { studio.add_language(name) }
    studio.order(studio.mia, "Hook Boss Logo {spoken.join(",")}", terms_of("Spring", ""))
    tab = studio.open_campaign(studio.mia, "Spring")
    for screen in ["/", tab.address()] {
      tab.visit(screen)
      expect links_found(tab, "#3") == ["#3", "#30"] and tab.address() == "{screen}?search=%233"
      tab.visit("{screen}?search=%233&sort=-number")
      expect tab.texts(css("tbody a")) == ["#30", "#3"]
      tab.visit("{screen}?page=2")
      expect tab.texts(css("tbody a")) == ["#26", "#27", "#28", "#29", "#30"]
    }
  })
}

test "a search for late ads finds those that become late while it's shown" {
  play(() => {
    studio = open_wordless_studio()
    studio.order(studio.mia, "Hook Boss Logo English", terms_of("Spring", "2027-03-01"))
    wait(14h)
    tab = studio.mia.open_tab("/")
    expect links_found(tab, "late").is_empty()
    wait(70m)
    expect tab.texts(css("tbody a")) == ["#1"]
  })
}

// ## Every table

// Its rows are in every state that a table can show.
fn open_varied_studio() -> Studio {
  var studio = spring_with_puzzle()
  admin = signed_in("admin")
  studio.add_piece(:closing, pieces.Details { name: "Speech" })
  studio.order(studio.mia, "Hook Puzzle Speech English,German", terms_of("Spring", "2027-02-28"))
  studio.order(studio.max, "Hook Boss Logo English", terms_of("Launch", ""))
  studio.assemble(1, "")
  studio.ada.send(Server.queue.start(studio.video("Puzzle")))
  admin.send(Server.queue.start(studio.video("Speech German")))
  admin.send(Server.people.invite("Fay", "fay@example.com", :artist))
  (_, leaver_id) = invited("lee", :marketer)
  disable_and_set_aside(admin, leaver_id)
  studio
}

// Each is a cell's text that doesn't find its row, among the cells that `columns` selects.
fn misses(tab: BrowserTab, columns: Str = "*") -> List<Text> {
  // This leaves out the buttons, and the word that only a screen reader is told.
  buttons = tab.texts(css("tbody button"))
  var cells = List<(Text, Text)>()
  for i, row in table_rows(tab) {
    for cell in tab.texts(css("tbody tr:nth-child({i + 1}) > {columns}")) {
      if not buttons.has(cell) { cells.push((copy row, cell.replace("Missing: ", ""))) }
    }
  }

  expect cells.size > 0
  var missed = Set<Text>()
  for (row, cell) in cells {
    if cell.is_empty() { continue }
    search(tab, cell)
    if not table_rows(tab).has(row) { missed.add(cell) }
  }

  missed.into_list()
}

test "whatever a table's cell shows finds its row" {
  set_time_limit(3m)
  play(() => {
    (studio, admin) = (open_varied_studio(), signed_in("admin"))
    tab = studio.open_campaign(admin, "Spring")
    var missed = List<Text>()
    for address in [
      "/",
      "/?shelf=assembled",
      tab.address(),
      "{tab.address()}?show=videos",
      "/next",
      "/people",
    ] {
      tab.visit(address)
      missed += misses(tab)
    }

    // Campaigns doesn't search its counts and dates, which would bury a name such as "Week 2".
    tab.visit("/campaigns?finished=true")
    missed += misses(tab, ":is(:nth-child(-n+2), :has(.badge))")
    expect missed.join("; ") == ""
  })
}
