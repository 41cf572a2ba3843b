import calls { Seen }
import test_tabs { BrowserTab, css }
import server/scenarios { TestClient, wait }
import ./account { joined, signed_in }
import ./ads
import ./assembly
import ./main { play }
import ./orders { Receipt }
import ./pieces
import ./people { disable_and_set_aside, id_of }
import ./queue
import ./support/answers { campaign_rows, day_text, listed_orders, sheet_of, video_rows }
import ./support/pages { shelf_counts, spreadsheet_ends, table_rows, tick_all }
import ./support/requests { due_on, terms_of }
import ./support/studio { open_studio, spring_and_launch }

with scenarios

test "each campaign counts its own ads and videos, though the ads are shared" {
  play(() => {
    studio = spring_and_launch()
    expect studio.ada.send(Server.ads.board(:open, false)).ads.size == 4
    expect campaign_rows(studio.ada) == [
      "mia's Launch 0/1/1 lacks 2 by 2030-03-05",
      "mia's Spring 0/1/3 lacks 4 by 2030-03-20",
      "max's spring 0/0/1 lacks 2 by 2030-04-01",
    ]
  })
}

test "an assembled ad's date doesn't count, those with no date go last, and ties go by name" {
  play(() => {
    (studio, dragon, rescue) =
      (open_studio(), "Dragon Boss Install English", "Rescue Boss Install English")
    studio.order(studio.mia, dragon, terms_of("Autumn", "2028-01-01"))
    studio.order(studio.mia, rescue, terms_of("Autumn", ""))
    for (name, day) in [
      ("Zoo", "2030-01-02"), ("école", "2030-01-02"), ("Far", "9999-12-31"), ("", ""),
    ] {
      studio.order(studio.max, rescue, terms_of(name, day))
    }

    studio.order(studio.mia, rescue, terms_of("Yule", "2029-12-31"))
    studio.ada.send(Server.assembly.mark([1]))
    expect campaign_rows(studio.ada) == [
      "mia's Yule 0/0/1 lacks 1 by 2029-12-31",
      "max's école 0/0/1 lacks 1 by 2030-01-02",
      "max's Zoo 0/0/1 lacks 1 by 2030-01-02",
      "max's Far 0/0/1 lacks 1 by 9999-12-31",
      "mia's Autumn 1/0/1 lacks 1 by none",
      "max's No campaign 0/0/1 lacks 1 by none",
    ]
  })
}

test "the campaigns of someone whose orders are set aside can't be listed or opened" {
  play(() => {
    (studio, admin) = (spring_and_launch(), signed_in("admin"))
    (rows, max_id) = (campaign_rows(studio.ada), id_of(admin, "max"))
    id = studio.campaign("spring").id
    _ = admin.send(Server.people.set_disabled(max_id, true))
    expect campaign_rows(studio.ada) == rows
    disable_and_set_aside(admin, max_id)
    expect campaign_rows(admin, with_finished: each(true, false)) == rows[..2]
    for asked in [id, "unknown"] {
      expect admin.send(Server.campaigns.sheet(max_id, asked)) fails e
        and e.message == "There's no such campaign."
      expect admin.send(Server.campaigns.ads(max_id, asked)) fails e
        and e.message == "There's no such campaign."
    }
  })
}

test "a campaign's videos are ranked by its own ads and dates, and Make next by everyone's" {
  play(() => {
    studio = spring_and_launch()
    expect video_rows(studio, "Spring") == [
      "Rescue in English 1 by 2030-03-20",
      "Install in Japanese 0 by 2030-03-20",
      "Dragon in Japanese 0 by 2030-03-20",
      "Rescue in Japanese 0 by 2030-03-20",
    ]

    expect studio.ada.send(Server.queue.list()).jobs.map(job => "{job.title} {day_text(job.due)}")
      == [
        "Rescue in English 2030-03-20",
        "Install in Japanese 2030-03-05",
        "Dragon in Japanese 2030-03-05",
        "Rescue in Japanese 2030-03-20",
      ]

    // Launch needs #2 sooner, but that settles no tie in Spring.
    studio.tick("Install Japanese")
    sooner = studio.ordering("Rescue Boss Install English", terms_of(" SPRING ", "2030-03-10"))
    expect studio.mia.send(sooner) == Receipt { repeated: 1, brought_forward: 1 }
    expect campaign_rows(studio.ada)[1] == "mia's Spring 0/1/3 lacks 3 by 2030-03-10"
    expect video_rows(studio, "Spring") == [
      "Rescue in English 1 by 2030-03-10",
      "Dragon in Japanese 1 by 2030-03-20",
      "Rescue in Japanese 1 by 2030-03-20",
    ]
  })
}

test "an ad of a campaign waits until the last of the videos that it listed is made" {
  play(() => {
    (studio, title) = (spring_and_launch(), each("Spring", "Launch", "spring"))
    jobs = sheet_of(studio, title).queue.jobs
    last = jobs[each(0..4) % jobs.size].video
    for job in jobs {
      studio.ada.send(Server.pieces.set_made(job.video, job.video != last))
    }

    expect studio.campaign(title).tally.waiting > 0
    studio.ada.send(Server.pieces.set_made(last, true))
    expect studio.campaign(title).tally.waiting == 0
  })
}

// ## Through the page

test "campaigns can be searched and narrowed, and finished ones are hidden until asked for"
    with test_tabs {
  play(() => {
    studio = spring_and_launch()
    studio.order(studio.max, "Dragon Boss Install English", due_on("2027-03-01"))
    studio.order(studio.max, "Rescue Boss Install English", terms_of("Rush", "2027-02-28"))
    studio.ada.send(Server.assembly.mark([1]))
    tab = studio.max.open_tab("/")
    tab.click("Campaigns")
    expect table_rows(tab) == [
      "Rush | max | 0 | 0 | 1 | 1 | Feb 28, late",
      "Launch | mia | 1 | 0 | 1 | 2 | Mar 5, 2030",
      "Spring | mia | 1 | 0 | 3 | 4 | Mar 20, 2030",
      "spring | max | 0 | 0 | 1 | 2 | Apr 1, 2030",
    ]

    tab.type(css("input[type=search]"), "spr")
    wait(1s)
    expect tab.texts(css(".row-link")) == ["Spring", "spring"]
    tab.type(css("input[type=search]"), "")
    tab.click("Only mine")
    expect tab.texts(css(".row-link")) == ["Rush", "spring"]
    tab.click("Show finished")
    expect table_rows(tab)[2..] == ["No campaign | max | 1 | 0 | 0 | 0 | Finished"]
    expect studio.ada.open_tab("/campaigns?mine=true").is_visible("No campaign has an open ad.")
  })
}

test "a campaign's screen and spreadsheet have its own dates, and where its videos are"
    with test_tabs {
  play(() => {
    studio = spring_and_launch()
    studio.assemble(1, "https://example.com/1")
    tab = studio.ada.open_tab("/campaigns")
    tab.click("Spring")
    expect tab.has_text(
      css("hgroup"),
      "Ordered by mia · 1 assembled, 0 ready, 3 waiting · Due Mar 20, 2030",
    )
    expect table_rows(tab) == [
      "#2 | Lacks 2 | Missing: Dragon | Boss | Missing: Install | Japanese | mia Launch, Spring | Mar 20, 2030",
      "#3 | Lacks 1 | Missing: Rescue | Boss | Install | English | mia Spring | Mar 20, 2030",
      "#4 | Lacks 2 | Missing: Rescue | Boss | Missing: Install | Japanese | max, mia Spring, spring | Mar 20, 2030",
      "#1 | Assembled | Dragon | Boss | Install | English | mia Launch, Spring | Mar 20, 2030",
    ]

    expect spreadsheet_ends(tab) == [
      "Ad: Due,Video",
      "2: 2030-03-20,",
      "3: 2030-03-20,",
      "4: 2030-03-20,",
      "1: 2030-03-20,https://example.com/1",
    ]
  })
}

test "canceling ads on a campaign's screen removes only that campaign's orders" with test_tabs {
  play(() => {
    studio = spring_and_launch()
    others = studio.open_campaign(studio.max, "Spring")
    others.click(css("thead input"))
    expect others.texts(css(".selection-bar button")) == ["Clear"]

    tab = studio.open_campaign(studio.mia, "Spring")
    for row in [1, 4] { tab.click(css("tbody tr:nth-child({row}) input")) }
    tab.click("Cancel 2 of mine")
    expect tab.is_visible("Cancel 2 orders of yours?")
    expect tab.has_text(css("dialog"), "That's only in Spring.")
    tab.click("Yes, cancel")
    expect tab.texts(css(".row-link")) == ["#2", "#3"]
    expect listed_orders(studio, 1) == [("mia", terms_of("Launch", "2030-03-05"))]
    expect listed_orders(studio, 4) == [("max", terms_of("spring", "2030-04-01"))]

    tab.click(css("thead input"))
    tab.click("Cancel 2 of mine")
    tab.click("Yes, cancel")
    expect tab.texts(css(".row-link")) == ["Launch", "spring"]
  })
}

test "an artist starts on a campaign's video and ticks it off there" with test_tabs {
  play(() => {
    studio = spring_and_launch()
    tab = studio.open_campaign(studio.ada, "Launch")
    expect shelf_counts(tab) == ["2", "2"]
    tab.click(css("[role=tab] .waiting"))
    tab.click("Start on Install in Japanese")
    expect table_rows(tab) == [
      "1 Dragon Opening | Japanese | 0 ads | 1 more | Mar 5, 2030 | I'll make it | Made",
      "2 Install Closing card | Japanese | 0 ads | 1 more | Mar 5, 2030 | You | Made",
    ]

    tab.click("Tick off Install in Japanese")
    expect table_rows(tab)
      == ["1 Dragon Opening | Japanese | 1 ad | Mar 5, 2030 | I'll make it | Made"]
    expect video_rows(studio, "Spring") == [
      "Dragon in Japanese 1 by 2030-03-20",
      "Rescue in English 1 by 2030-03-20",
      "Rescue in Japanese 1 by 2030-03-20",
    ]

    tab.click("Tick off Dragon in Japanese")
    expect tab.is_visible("None of its ads is waiting for a piece.")
  })
}

test "a marketer follows a campaign's video to just that campaign's ads" with test_tabs {
  play(() => {
    studio = spring_and_launch()
    tab = studio.open_campaign(studio.mia, "spring")
    tab.click(css("[role=tab] .waiting"))
    expect not tab.is_visible("Tick off Install in Japanese")
    tab.click("Ads waiting for Install in Japanese")
    expect tab.texts(css(".row-link")) == ["#4"]
  })
}

test "the order form suggests the marketer's own unfinished campaigns" with test_tabs {
  play(() => {
    studio = spring_and_launch()
    studio.order(studio.mia, "Dragon Boss Install English", terms_of("Done", ""))
    studio.order(studio.mia, "Dragon Boss Install Japanese")
    studio.assemble(1, "")
    tab = studio.mia.open_tab("/order")
    tick_all(tab, "Rescue Boss Install English")
    tab.press_in("Campaign (optional)", "down")
    expect tab.texts(css("[role=option]")) == ["Launch", "Spring"]

    tab.type("Campaign (optional)", "x".repeat(61))
    tab.click("Place order")
    expect tab.is_visible("Keep this to 60 characters.")
    tab.type("Campaign (optional)", "lau")
    tab.click(css("[role=option]"))
    expect tab.value("Campaign (optional)") == "Launch"
    tab.click("Place order")
    expect tab.is_visible("Ordered 1 ad.")
    expect campaign_rows(studio.ada)[0] == "mia's Launch 1/0/2 lacks 3 by 2030-03-05"
  })
}

test "a newcomer is refused both screens" with test_tabs {
  play(() => {
    (studio, newcomer) = (spring_and_launch(), joined("nia"))
    for tab in [newcomer.open_tab("/campaigns"), studio.open_campaign(newcomer, "Spring")] {
      expect tab.is_visible("You're almost in") and not tab.received_text().contains("Spring")
    }
  })
}
