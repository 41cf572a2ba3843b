// The example in README.md, step by step.
import test_tabs { css, open_tab }
import server/scenarios
import ./account { sign_in_by_form }
import ./main { play }
import ./support/pages { shelf_counts, table_rows, tick_all }

test "the README's example goes from an empty studio to an assembled ad" with scenarios, test_tabs {
  play(() => {
    tab = open_tab("/")
    sign_in_by_form(tab, "admin", "a-password")
    tab.click(css("nav a", text: "Languages"))
    for name in ["English", "German"] {
      tab.type("New language", name)
      tab.click("Add")
    }

    tab.click("Pieces")
    for (kind, name) in [
      ("opening", "Hook"), ("opening", "Chase"), ("gameplay scene", "Boss"),
      ("closing card", "Logo"),
    ] {
      tab.click("Add {kind}")
      tab.type("Name", name)
      if name == "Boss" { tab.click("Wordless") }
      tab.click("Add")
    }

    for video in ["Hook in English", "Hook in German", "Chase in German", "Logo in English"] {
      tab.click(video)
    }

    tab.click("Order")
    tick_all(tab, "Hook Chase Boss Logo English German")
    tab.type("Campaign (optional)", "Spring")
    tab.click("Place order")
    expect table_rows(tab) == [
      "#1 | Ready | Hook | Boss | Logo | English | Admin Spring",
      "#2 | Lacks 1 | Hook | Boss | Missing: Logo | German | Admin Spring",
      "#3 | Lacks 1 | Missing: Chase | Boss | Logo | English | Admin Spring",
      "#4 | Lacks 1 | Chase | Boss | Missing: Logo | German | Admin Spring",
    ]

    tab.click("Make next")
    expect table_rows(tab) == [
      "1 Logo Closing card | German | 2 ads | I'll make it | Made",
      "2 Chase Opening | English | 1 ad | I'll make it | Made",
    ]

    tab.click("Tick off Logo in German")
    tab.click("Ads")
    expect shelf_counts(tab) == ["4", "3", "1", "0"]
    tab.click("#2")
    tab.click("Mark as assembled")
    tab.click("Ads")
    expect shelf_counts(tab) == ["3", "2", "1", "1"]
    tab.click("Campaigns")
    expect table_rows(tab) == ["Spring | Admin | 1 | 2 | 1 | 1"]
  })
}
