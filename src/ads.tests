import test_tabs { BrowserTab, css, open_blank_tab, wait }
import server/scenarios
import ./account { sign_in_by_form }
import ./main { play }
import ./orders { Terms }
import ./support/pages { shelf_counts, table_rows }
import ./support/requests { canceling_orders, due_on, terms_of }
import ./support/studio { open_studio }

with scenarios

test "each ad is listed once with what it lacks, and ready ones come first" with test_tabs {
  play(() => {
    studio = open_studio()
    tab = studio.ada.open_tab("/")
    expect tab.is_visible("There are no open orders.")

    studio.order(studio.mia, "Rescue Puzzle Bonus Japanese")
    studio.order(studio.mia, "Dragon Boss Install German,English", due_on("2027-03-09"))
    studio.order(studio.max, "Dragon Boss Install German", Terms {
      ..due_on("2027-03-05"),
      campaign: "Spring",
    })

    wait(15s)
    expect shelf_counts(tab) == ["3", "1", "2", "0"]
    expect table_rows(tab) == [
      "#3 | Ready | Dragon | Boss | Install | English | mia | Mar 9",
      "#2 | Lacks 1 | Missing: Dragon | Boss | Install | German | max, mia Spring | Mar 5",
      "#1 | Lacks 3 | Missing: Rescue | Missing: Puzzle | Missing: Bonus | Japanese | mia",
    ]
  })
}

test "a shared ad names each of its campaigns once" {
  play(() => {
    studio = open_studio()
    studio.order(studio.mia, "Dragon Boss Install English,German", Terms { campaign: "Spring" })
    studio.order(studio.max, "Dragon Boss Install English", Terms { campaign: "Spring " })
    studio.order(studio.max, "Dragon Boss Install German", Terms { campaign: "Easter" })
    expect studio.ada.send(Server.ads.board(:open, false)).ads.map(ad => ad.campaigns)
      == ["Spring", "Easter, Spring"]
  })
}

test "a wordless piece is ready in a language that's added later, and no other is" with test_tabs {
  play(() => {
    var studio = open_studio()
    studio.add_language("Korean")
    studio.order(studio.mia, "Dragon Boss Install Korean")
    tab = studio.mia.open_tab("/")
    expect tab.texts(css(".missing")) == ["Missing: Dragon", "Missing: Install"]
  })
}

test "an ad moves between the shelves as its piece is ticked and unticked" with test_tabs {
  play(() => {
    studio = open_studio()
    studio.order(studio.mia, "Dragon Boss Install German")
    tab = studio.mia.open_tab("/?shelf=ready")
    expect tab.is_visible("No ad can be assembled right now.")
    studio.tick("Dragon German")
    wait(15s)
    expect table_rows(tab) == ["#1 | Ready | Dragon | Boss | Install | German | mia"]
    studio.tick("Boss", is_made: false)
    wait(15s)
    tab.click(css("[role=tab] .waiting"))
    expect table_rows(tab) == ["#1 | Lacks 1 | Dragon | Missing: Boss | Install | German | mia"]
  })
}

test "Only mine keeps the ads that are shared, and a day that passes is late" with test_tabs {
  play(() => {
    studio = open_studio()
    studio.order(studio.mia, "Dragon Boss Install English,German")
    studio.order(studio.max, "Dragon Boss Install English", due_on("2027-03-01"))
    tab = open_blank_tab()
    tab.set_time_zone("Pacific/Kiritimati")  // It's 23:00 there.
    tab.visit("/")
    sign_in_by_form(tab, "max", "a-password")
    tab.click("Only mine")
    expect shelf_counts(tab) == ["1", "1", "0", "0"]
    expect table_rows(tab) == ["#1 | Ready | Dragon | Boss | Install | English | max, mia | Mar 1"]
    wait(70m)
    expect tab.is_visible("Mar 1, late")
  })
}

test "a marketer cancels all that's selected, and only their own orders go" with test_tabs {
  play(() => {
    studio = open_studio()
    studio.order(studio.mia, "Dragon Boss Install English,German")
    studio.order(studio.max, "Dragon Boss Install German,Japanese")
    tab = studio.mia.open_tab("/")
    for row in 1..=3 { tab.click(css("tbody tr:nth-child({row}) input")) }
    expect not tab.is_visible("Mark 1 as assembled")
    tab.click("Cancel 2 of mine")
    tab.click("Yes, cancel")
    expect table_rows(tab) == [
      "#2 | Lacks 1 | Missing: Dragon | Boss | Install | German | max",
      "#3 | Lacks 2 | Missing: Dragon | Boss | Missing: Install | Japanese | max",
    ]
    expect tab.count(css("tbody input:checked")) == 0
  })
}

test "the first screen cancels an ad in all my campaigns, and says so first" with test_tabs {
  play(() => {
    studio = open_studio()
    studio.order(studio.mia, "Dragon Boss Install English,German", terms_of("Spring", "2027-03-20"))
    studio.order(studio.mia, "Dragon Boss Install English", terms_of("Launch", "2027-03-05"))
    tab = studio.mia.open_tab("/")
    expect table_rows(tab)[0]
      == "#1 | Ready | Dragon | Boss | Install | English | mia Launch, Spring | Mar 5"
    tab.click(css("tbody tr:first-child input"))
    tab.click("Cancel 1 of mine")
    expect tab.is_visible("Cancel 2 orders of yours?")
    expect tab.has_text(css("dialog"), "That's all of yours for 1 ad, in every campaign.")
    tab.click("Yes, cancel")
    expect tab.texts(css(".row-link")) == ["#2"]
  })
}

test "an artist marks all that's selected, and only the ready ads are assembled" with test_tabs {
  play(() => {
    studio = open_studio()
    studio.tick("Dragon German")
    studio.order(studio.mia, "Dragon Boss Install English,German,Japanese")
    tab = studio.ada.open_tab("/")
    tab.click(css("thead input"))
    tab.click("Mark 2 as assembled")
    tab.click("Yes, mark")
    expect shelf_counts(tab) == ["1", "0", "1", "2"]
  })
}

test "the spreadsheet has the ads that the search finds, and runs no formula" with test_tabs {
  play(() => {
    studio = open_studio()
    terms = Terms { ..due_on("2027-04-01"), campaign: "=1+1" }
    studio.order(studio.mia, "Dragon Boss Install English,Japanese", terms)
    tab = studio.mia.open_tab("/?search=japanese")
    tab.click("Download as a spreadsheet")
    lines = tab.downloads()[0].text().replace("\"", "").lines().map(line => Text(line))
    expect lines[1..]
      == ["2,waiting,Dragon,Boss,Install,Japanese,Dragon, Install,mia,'=1+1,2027-04-01"]
  })
}

// ## One ad

test "an ad stays until its last order is canceled, and comes back with its number" with test_tabs {
  play(() => {
    studio = open_studio()
    studio.order(studio.mia, "Dragon Boss Install German")
    tab = studio.max.open_tab("/")
    tab.click("#1")
    expect tab.texts(css(".frame h2")) == ["Dragon", "Boss", "Install"]
    expect tab.texts(css(".frame .status"))
      == ["Not made in German yet", "Wordless, ready in every language", "Made in German"]
    expect not tab.is_visible("Cancel my order")

    tab.click("Order this ad")
    tab.click("Change my order")
    tab.type("Campaign", "Spring")
    tab.click("Save")
    expect tab.has_text(css("section"), "max, for Spring")
    tab.click("Cancel my order for Spring")
    expect tab.is_visible("Someone else has ordered it too, and their order stays.")
    tab.click("Yes, cancel")
    expect tab.texts(css("section li strong")) == ["mia"] and tab.is_visible("Lacks 1")

    studio.mia.send(canceling_orders(studio.mia, [1]))
    tab.reload()
    expect tab.is_visible("Canceled")
    expect studio.ada.open_tab("/").is_visible("There are no open orders.")
    tab.click("Order this ad")
    expect studio.marketers(1) == "max"
    tab.click("Cancel my order")
    expect tab.is_visible("Nobody else has ordered it.")
    tab.click("No, keep")
    expect studio.marketers(1) == "max"
    tab.visit("/ads/2")
    expect tab.is_visible("There's no ad with that number.")
  })
}

test "each of my orders for an ad has its own Change and Cancel" with test_tabs {
  play(() => {
    studio = open_studio()
    for campaign in ["Spring", "Launch", "Easter"] {
      studio.order(studio.mia, "Dragon Boss Install German", terms_of(campaign, "2027-03-20"))
      wait(1s)
    }

    tab = studio.mia.open_tab("/ads/1")
    tab.click("Change my order for Spring")
    tab.type("Campaign", "Launch")
    tab.click("Save")
    expect tab.is_visible("That campaign already has this ad.")
    tab.type("Campaign", "Summer")
    tab.type("Due", "2027-07-01")
    tab.click("Save")
    expect tab.count(css("dialog")) == 0
    expect tab.texts(css("section li small span")) == ["Jul 1", "Mar 20", "Mar 20"]

    for campaign in ["Launch", "Easter"] {
      tab.click("Cancel my order for {campaign}")
      expect tab.is_visible("Your other campaigns keep this ad. Nobody else has ordered it.")
      tab.click("Yes, cancel")
    }

    expect tab.count(css("section li")) == 1 and tab.has_text(css("section"), "mia, for Summer")
  })
}
