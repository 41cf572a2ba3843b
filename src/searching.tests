// Searching the tables.
import test_tabs { BrowserTab, css }
import server/scenarios { wait }
import ./main { play }
import ./orders { terms_of }
import ./studio { open_wordless_studio, Studio }
import ./pieces

with scenarios, test_tabs

// The ads with Race are #3 and #4, and those in German are #2 and #4.
fn spring_with_race() -> Studio {
  studio = open_wordless_studio()
  studio.order(studio.mia, "Hook Boss,Race Logo English,German", terms_of("Spring", "2030-03-20"))
  studio
}

fn search(tab: BrowserTab, typed: Str) {
  tab.type(css("input[type=search]"), typed)
  wait(1s)
}

fn links_found(tab: BrowserTab, typed: Str) -> List<Text> {
  search(tab, typed)
  tab.texts(css("tbody a"))
}

test "an ad is found by its number and by what it lacks, as they're shown" {
  play(() => {
    studio = spring_with_race()
    tab = if each(true, false) {
      studio.mia.open_tab("/")
    } else {
      studio.open_campaign(studio.mia, "Spring")
    }

    expect links_found(tab, "#3") == ["#3"]
    for typed in ["Lacks", "waiting"] { expect links_found(tab, typed) == ["#3", "#4"] }
    expect links_found(tab, "German") == ["#2", "#4"]
    for typed in ["spring", "mia", "2030-03-20"] { expect links_found(tab, typed).size == 4 }
    expect links_found(tab, "late").is_empty()
  })
}

test "a wordless video is found by that word, and no other is" {
  play(() => {
    var studio = spring_with_race()
    studio.add_piece(:opening, pieces.Details { name: "Speech" })
    studio.order(studio.mia, "Speech Boss Logo German", terms_of("Spring", ""))
    is_campaign = each(false, true)
    tab = if is_campaign {
      studio.open_campaign(studio.ada, "Spring")
    } else {
      studio.ada.open_tab("/next")
    }

    if is_campaign { tab.click(css("[role=tab] .waiting")) }
    expect links_found(tab, "wordless") == ["Race"]
    expect links_found(tab, "German") == ["Speech"]
  })
}
