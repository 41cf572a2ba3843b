import tasks
import test_tabs { BrowserTab, css }
import server/scenarios { becomes_true, kill, start, wait }
import ./account { signed_in }
import ./ads
import ./main { play }
import ./people { invited }
import ./pieces
import ./queue
import ./support/answers { listed_orders }
import ./support/pages { shelf_counts, table_rows, tick_all }
import ./support/requests { canceling_orders, changing, due_on, terms_of }
import ./support/studio { open_studio }

with scenarios

test "ordering an ad again adds nothing, but another marketer can order it too" {
  play(() => {
    studio = open_studio()
    studio.order(studio.mia, "Dragon Boss Install English")
    four_ads = studio.ordering("Dragon,Rescue Boss Install English,German")
    expect studio.mia.send(four_ads) == Receipt { placed: 3, repeated: 1 }
    expect studio.max.send(four_ads) == Receipt { placed: 4, repeated: 0 }
  })
}

test "ordering an ad again for an earlier day brings its date forward in the ranking" {
  play(() => {
    studio = open_studio()
    for day in ["2030-03-20", "2030-03-05"] {
      studio.order(studio.mia, "Dragon Boss Install German", due_on(day))
    }

    expect studio.ada.send(Server.queue.list()).jobs[0].due == time.Date.parse("2030-03-05")
  })
}

test "a repeat for one campaign keeps the earlier date, and leaves other campaigns' alone" {
  play(() => {
    (studio, dragon) = (open_studio(), "Dragon Boss Install German")
    (unchanged, sooner) = (Receipt { repeated: 1 }, Receipt { repeated: 1, brought_forward: 1 })
    studio.order(studio.mia, dragon, terms_of("Spring", "2030-03-20"))
    wait(1s)
    expect studio.mia.send(studio.ordering(dragon, terms_of("Launch", "2030-03-25")))
      == Receipt { placed: 1 }
    expect studio.mia.send(studio.ordering(dragon, terms_of(" SPR\u{ad}ING ", "2030-03-05")))
      == sooner
    for day in ["2030-04-01", "2030-03-05", ""] {
      expect studio.mia.send(studio.ordering(dragon, terms_of("Spring", day))) == unchanged
    }

    mias: List<(Text, Terms)> = [
      ("mia", terms_of("Spring", "2030-03-05")),
      ("mia", terms_of("Launch", "2030-03-25")),
    ]
    expect listed_orders(studio, 1) == mias

    wait(1s)
    studio.order(studio.max, dragon, Terms { campaign: each("", " ", "\u{200b}", "no  Campaign") })
    expect studio.max.send(studio.ordering(dragon, due_on("2030-06-01"))) == sooner
    expect listed_orders(studio, 1) == mias + [("max", due_on("2030-06-01"))]
    expect studio.ada.send(Server.queue.list()).jobs.map(job => (job.finishes, job.due))
      == [(1, time.Date.parse("2030-03-05"))]
  })
}

test "a campaign keeps its first spelling until its last order goes" {
  play(() => {
    (studio, rescue) = (open_studio(), "Rescue Boss Install German")
    studio.order(studio.mia, "Dragon Boss Install German", Terms { campaign: " Spring" })
    studio.order(studio.mia, rescue, Terms { campaign: "SPRING" })
    studio.mia.send(canceling_orders(studio.mia, [1]))
    expect listed_orders(studio, 2) == [("mia", Terms { campaign: "Spring" })]
    studio.mia.send(canceling_orders(studio.mia, [2]))
    studio.order(studio.mia, rescue, Terms { campaign: "SPRING" })
    expect listed_orders(studio, 2) == [("mia", Terms { campaign: "SPRING" })]
  })
}

test "an order can be changed to another campaign, unless that has the ad already" {
  play(() => {
    (studio, spring) = (open_studio(), terms_of("Spring", "2030-03-20"))
    (mia, launch) = (studio.mia, terms_of("Launch", "2030-03-05"))
    studio.order(mia, "Dragon,Rescue Boss Install German", spring)
    wait(1s)
    studio.order(mia, "Dragon Boss Install German", launch)
    expect mia.send(changing(mia, 1, spring, terms_of("launch", "2030-01-01"))) fails e
      and e.message == "That campaign already has this ad."
    expect listed_orders(studio, 1) == [("mia", spring), ("mia", launch)]

    moved = terms_of("Launch", "2030-01-01")
    expect mia.send(changing(mia, 2, spring, terms_of("launch", "2030-01-01"))) == moved
    expect listed_orders(studio, 2) == [("mia", moved)]
  })
}

test "an order that's wrong is refused whole, with the reason" {
  play(() => {
    studio = open_studio()
    mia = studio.mia
    expect studio.ada.send(studio.ordering("Dragon Boss Install English")) fails e
      and e.message == "Only marketers can order ads."
    expect mia.send(Server.orders.place(Choice {}, Terms {})) fails e
      and e.message.starts_with("Choose an opening")
    expect mia.send(studio.ordering("Dragon Boss Boss English")) fails e
      and e.message == "Boss isn't one of the closing cards."
    expect mia.send(studio.ordering("Dragon Boss Install Dragon")) fails e
      and e.message == "That language isn't on the list."

    studio.ada.send(Server.pieces.set_retired(studio.id("Rescue"), true))
    expect mia.send(studio.ordering("Dragon,Rescue Boss Install English")) fails e
      and e.message == "Rescue has been retired, so it can't be ordered."
    expect mia.send(studio.ordering("Dragon Boss Install English")).placed == 1
  })
}

// A scene starts at 09:00 UTC on the first of March.
test "an ad can't be due on a day that has passed in every time zone" {
  play(() => {
    studio = open_studio()
    studio.order(studio.mia, "Dragon Boss Install English", due_on("2027-02-28"))
    wait(3h)
    expect studio.mia.send(
      studio.ordering("Dragon Boss Install German", due_on("2027-02-28"))
    ) fails e and e.message == "That day has already passed."
    studio.order(studio.mia, "Dragon Boss Install German", due_on("2027-03-01"))
  })
}

test "nobody's cancellation removes another's order, and a restart loses none" {
  play(() => {
    studio = open_studio()
    for marketer in [copy studio.mia, copy studio.max] {
      studio.order(marketer, "Dragon Boss Install German")
    }

    studio.max.send(canceling_orders(studio.max, [1]))
    for other in [copy studio.max, copy studio.ada, signed_in("admin")] {
      expect other.send(canceling_orders(studio.mia, [1])) fails e and e.code == "changed_elsewhere"
    }

    expect studio.max.send(changing(studio.mia, 1, Terms {}, due_on("2027-05-01"))) fails e
      and e.message == "You have no order for that ad."
    kill()
    start([])
    expect studio.marketers(1) == "mia"
  })
}

test "two marketers who order one ad at once share it, and one can cancel as the other orders" {
  play(() => {
    studio = open_studio()
    (both, ordering) =
      ([copy studio.mia, copy studio.max], studio.ordering("Dragon Boss Install German"))
    simulate(only: [], () => {
      _ = tasks.map_index(2, i => both[i].post_call(ordering))
      expect studio.ada.send(Server.ads.board(:open, false)).ads.map(ad => ad.marketers)
        == ["max, mia"]

      studio.max.send(canceling_orders(studio.max, [1]))
      hers = canceling_orders(studio.mia, [1])
      _ = tasks.map_index(2, i => if i == 0 {
        studio.mia.post_call(hers)
      } else {
        studio.max.post_call(ordering)
      })

      expect studio.marketers(1) == "max"
    })
  })
}

test "an order is saved whole and once, even if the server crashes or its disk fails" {
  play(() => {
    studio = open_studio()
    same_call = studio.mia.with_header("idempotency-key", "first-order")
    ordering = studio.ordering("Dragon,Rescue Boss Install English,German")
    _ = simulate(() => same_call.post_call(ordering))
    expect same_call.send(ordering) == Receipt { placed: 4, repeated: 0 }
    expect studio.ada.send(Server.ads.board(:open, false)).ads.map(ad => ad.number) == [1, 2, 3, 4]
  })
}

test "someone who is no longer a marketer can cancel their orders, but not add to them" {
  play(() => {
    (studio, (meg, meg_id)) = (open_studio(), invited("meg", :marketer))
    studio.order(meg, "Dragon Boss Install German")
    _ = signed_in("admin").send(Server.people.set_role(meg_id, :artist))
    expect meg.send(studio.ordering("Dragon Boss Install English")) fails e and e.kind is :forbidden
    meg.send(canceling_orders(meg, [1]))
    expect studio.marketers(1) == ""
  })
}

test "a late order can still be edited, but not given another day that has passed" {
  play(() => {
    studio = open_studio()
    studio.order(studio.mia, "Dragon Boss Install German")
    soon = studio.mia.send(changing(studio.mia, 1, Terms {}, due_on("2027-03-02")))
    wait(96h)
    expect studio.mia.send(changing(studio.mia, 1, soon, due_on("2027-03-03"))) fails e
      and e.message == "That day has already passed."
    renamed = Terms { ..soon, campaign: "Spring" }
    expect studio.mia.send(changing(studio.mia, 1, soon, renamed)) == renamed
  })
}

test "an edit of an order from an old screen doesn't undo a newer one" {
  play(() => {
    studio = open_studio()
    studio.order(studio.mia, "Dragon Boss Install German")
    soon = studio.mia.send(changing(studio.mia, 1, Terms {}, due_on("2027-03-02")))
    stale = changing(studio.mia, 1, Terms {}, Terms { campaign: "Spring" })
    expect studio.mia.send(stale) fails e and e.code == "changed_elsewhere"
    expect listed_orders(studio, 1) == [("mia", soon)]
  })
}

// ## Through the page

test "a marketer sees what each combination lacks and who has it, and orders them" with test_tabs {
  play(() => {
    studio = open_studio()
    studio.order(studio.max, "Dragon Boss Install German")
    studio.order(studio.mia, "Rescue Boss Install German", Terms { campaign: "Spring" })
    tab = studio.mia.open_tab("/order")
    expect tab.texts(css(".offer small"))[..6] == [
      "Made in 1 language",
      "Not made yet",
      "Wordless, ready in every language",
      "Wordless, not made yet",
      "Made in 2 languages",
      "Not made yet",
    ]

    tab.click("All of the openings")
    tick_all(tab, "Boss Install")
    expect tab.is_disabled("Place order")
    tick_all(tab, "English German")
    expect tab.is_visible("4 ads") and tab.is_visible("2 × 1 × 1 × 2")
    expect table_rows(tab) == [
      "Dragon | Boss | Install | English | Ready",
      "Missing: Dragon | Boss | Install | German | Lacks 1 | max",
      "Missing: Rescue | Boss | Install | English | Lacks 1",
      "Missing: Rescue | Boss | Install | German | Lacks 1 | mia",
    ]

    tab.type("Campaign (optional)", "Spring")
    tab.type("Due (optional)", "2027-02-01")
    tab.click("Place order")
    expect tab.is_visible("That day has already passed.")
    tab.type("Due (optional)", "2027-04-01")
    tab.click("Place order")
    expect tab.is_visible(
      "Ordered 3 ads. You had already ordered 1 more. 1 due date was brought forward."
    )
    expect shelf_counts(tab) == ["4", "1", "3", "0"]
    expect table_rows(tab)[0]
      == "#3 | Ready | Dragon | Boss | Install | English | mia Spring | Apr 1"
  })
}

test "a marketer is told how many of their dates were brought forward, if any were" with test_tabs {
  play(() => {
    studio = open_studio()
    studio.order(studio.mia, "Dragon Boss Install English", due_on("2030-03-01"))
    studio.order(studio.mia, "Dragon Boss Install German,Japanese", due_on("2030-03-20"))
    (day, told) = each(("2030-03-05", " 2 due dates were brought forward."), ("2030-04-01", ""))
    tab = studio.mia.open_tab("/order")
    tick_all(tab, "Dragon Boss Install English German Japanese")
    tab.type("Due (optional)", day)
    tab.click("Place order")
    expect tab.is_visible("Ordered 0 ads. You had already ordered 3 more.{told}")
  })
}

test "an order is placed once, whatever the network does" with test_tabs {
  play(() => {
    tab = open_studio().mia.open_tab("/order")
    tick_all(tab, "Dragon Boss Install English")
    tab.set_network(each(:lost_request(1), :lost_reply(1)), only: "orders/place")
    tab.click("Place order")
    expect becomes_true(45s, () => tab.is_visible("Ordered 1 ad."))
    expect table_rows(tab).size == 1
  })
}

test "an order that's half made is still there after a reload" with test_tabs {
  play(() => {
    tab = open_studio().mia.open_tab("/order")
    tick_all(tab, "Dragon Boss Install English German")
    tab.reload()
    expect tab.is_checked("Dragon") and tab.is_visible("2 ads")
  })
}

type Detour = reload | look_and_go_back | look_and_follow_the_link | reopen_the_tab

test "all of an order is kept until it's placed, however the form is left" with test_tabs {
  play(() => {
    studio = open_studio()
    var tab = studio.mia.open_tab("/order")
    tab.click("All of the openings")
    tick_all(tab, "Boss Install English German English")
    tab.type("Campaign (optional)", "Spring")
    tab.type("Due (optional)", "2027-04-01")
    match each(Detour.all) {
      :reload => tab.reload()
      :look_and_go_back => {
        tab.click("Pieces")
        tab.back()
      }
      :look_and_follow_the_link => tick_all(tab, "Pieces Order")
      :reopen_the_tab => {
        tab.close()
        tab = studio.mia.open_tab("/order")
      }
    }

    tab.click("Place order")
    expect table_rows(tab) == [
      "#1 | Lacks 1 | Missing: Dragon | Boss | Install | German | mia Spring | Apr 1",
      "#2 | Lacks 1 | Missing: Rescue | Boss | Install | German | mia Spring | Apr 1",
    ]

    tab.click("Order")
    expect tab.is_visible("0 ads") and tab.value("Campaign (optional)") == ""
  })
}

test "a piece that's retired leaves an order form that's open" with test_tabs {
  play(() => {
    studio = open_studio()
    tab = studio.mia.open_tab("/order")
    tick_all(tab, "Dragon Rescue Boss Install English")
    studio.ada.send(Server.pieces.set_retired(studio.id("Rescue"), true))
    expect becomes_true(15s, () => tab.is_visible("1 ad") and not tab.is_visible("Rescue"))
    expect table_rows(tab) == ["Dragon | Boss | Install | English | Ready"]
    expect studio.ada.open_tab("/order").is_visible("Only marketers can order ads.")
  })
}

test "500 ads can be ordered at once, and no more" with test_tabs {
  play(() => {
    var studio = open_studio()
    for n in 3..=5 { studio.add_piece(:opening, pieces.Details { name: "O{n}" }) }
    for n in 3..=5 { studio.add_piece(:scene, pieces.Details { name: "S{n}" }) }
    for n in 3..=5 { studio.add_piece(:closing, pieces.Details { name: "C{n}" }) }
    for name in ["Korean", "Thai"] { studio.add_language(name) }
    all = "Dragon,Rescue,O3,O4,O5 Boss,Puzzle,S3,S4,S5 Install,Bonus,C3,C4,C5 English,German,Japanese,Korean"
    expect studio.mia.send(studio.ordering("{all},Thai")) fails e
      and e.message.starts_with("That's more than 500 ads.")
    expect studio.mia.send(studio.ordering(all)).placed == 500

    tab = studio.mia.open_tab("/order")
    for list in ["openings", "gameplay scenes", "closing cards", "languages"] {
      tab.click("All of the {list}")
    }

    expect tab.is_visible("625 ads") and tab.is_disabled("Place order")
  })
}
