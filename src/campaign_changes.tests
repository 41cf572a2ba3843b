import calls { ExportCall }
import tasks
import test_tabs { css }
import server/scenarios { kill, start, wait }
import ./account { signed_in }
import ./ads
import ./main { play }
import ./orders { Terms }
import ./people { disable_and_set_aside, id_of }
import ./support/answers { campaign_rows, day_text, listed_orders, sheet_of }
import ./support/pages { spreadsheet_ends }
import ./support/requests {
  canceling_campaign, canceling_orders, changing, moving, renaming, terms_of,
}
import ./support/studio { spring_and_launch, spring_with_two_ads, Studio }

with scenarios

// Canceling Spring takes only #3 off the lists.
fn each_change_to_spring(studio: Studio) -> List<ExportCall<()>> {
  [
    moving(studio, "Spring", "2030-05-01"),
    renaming(studio, "Spring", "Summer"),
    canceling_campaign(studio, "Spring", 1),
  ]
}

fn open_ads(studio: Studio) -> List<Text> {
  studio.ada.send(Server.ads.board(:open, false)).ads.map(ad => "#{ad.number} {day_text(ad.due)}")
}

fn all_orders(studio: Studio) -> List<List<(Text, Terms)>> {
  List.filled_by(4, i => listed_orders(studio, i + 1))
}

test "moving a campaign gives all its orders the date, and leaves every other campaign's alone" {
  play(() => {
    studio = spring_and_launch()
    studio.order(studio.mia, "Rescue Boss Install English", terms_of(" SPRING ", "2030-03-10"))
    expect studio.mia.send(moving(studio, "Spring", "2020-01-01")) fails e
      and e.message == "That day has already passed."
    studio.mia.send(moving(studio, "Spring", "2030-05-01"))
    expect open_ads(studio) == ["#1 2030-03-05", "#2 2030-03-05", "#3 2030-05-01", "#4 2030-04-01"]
    expect campaign_rows(studio.ada) == [
      "mia's Launch 0/1/1 lacks 2 by 2030-03-05",
      "max's spring 0/0/1 lacks 2 by 2030-04-01",
      "mia's Spring 0/1/3 lacks 4 by 2030-05-01",
    ]

    studio.assemble(1, "")
    day = each("2029-01-01", "")
    studio.mia.send(moving(studio, "Spring", day))
    expect all_orders(studio).map(listed => listed[0].1) == List.filled(4, terms_of("Spring", day))
  })
}

test "a campaign can be given any name that none of its owner's others has" {
  play(() => {
    studio = spring_and_launch()
    expect studio.mia.send(renaming(studio, "Spring", each("launch", " LAUNCH\u{200b}"))) fails e
      and e.message == "You already have a campaign called Launch."
    studio.max.send(renaming(studio, "spring", "launch"))
    studio.mia.send(renaming(studio, "Spring", "SPRING"))
    studio.mia.send(renaming(studio, "SPRING", " "))
    expect studio.mia.send(renaming(studio, "Launch", each("", "no campaign"))) fails e
      and e.message == "You already have a campaign called No campaign."
    studio.mia.send(renaming(studio, "No campaign", "Summer"))

    // The old name is free, and the new one is taken.
    for name in ["Spring", "summer"] {
      studio.order(studio.mia, "Dragon Boss Install English", terms_of(name, ""))
    }

    expect campaign_rows(studio.ada) == [
      "mia's Launch 0/1/1 lacks 2 by 2030-03-05",
      "mia's Summer 0/1/3 lacks 4 by 2030-03-20",
      "max's launch 0/0/1 lacks 2 by 2030-04-01",
      "mia's Spring 0/1/0 lacks 0 by none",
    ]
  })
}

test "nobody but its owner can change a campaign, and she still can as an artist" {
  play(() => {
    (studio, admin) = (spring_and_launch(), signed_in("admin"))
    (orders, change) = (all_orders(studio), each_change_to_spring(studio)[each(0..3)])
    for other in [copy studio.max, copy studio.ada, copy admin] {
      expect other.send(change) fails e and e.kind is :forbidden
    }

    expect all_orders(studio) == orders
    _ = admin.send(Server.people.set_role(id_of(admin, "mia"), :artist))
    studio.mia.send(change)
  })
}

type Meanwhile =
  | order
  | bring_forward
  | change
  | change_and_change_back
  | take_out
  | cancel
  | move
  | rename

test "a campaign isn't changed if its orders have changed since it was shown" {
  play(() => {
    (studio, spring) = (spring_and_launch(), terms_of("Spring", "2030-03-20"))
    (mia, later) = (studio.mia, terms_of("Spring", "2030-03-21"))
    mia.send(canceling_orders(mia, [2]))
    stale = each_change_to_spring(studio)
    match each(Meanwhile.all) {
      :order => studio.order(mia, "Dragon Boss Install Japanese", spring)
      :bring_forward =>
        studio.order(mia, "Dragon Boss Install English", terms_of("Spring", "2030-03-19"))
      :change => _ = mia.send(changing(mia, 3, spring, later))
      :change_and_change_back => {
        _ = mia.send(changing(mia, 3, spring, later))
        _ = mia.send(changing(mia, 3, later, spring))
      }
      :take_out => _ = mia.send(changing(mia, 4, spring, terms_of("Launch", "2030-03-20")))
      :cancel => mia.send(canceling_orders(mia, [4]))
      :move => mia.send(moving(studio, "Spring", ""))
      :rename => mia.send(renaming(studio, "Spring", "Easter"))
    }

    orders = all_orders(studio)
    for change in stale {
      expect mia.send(change) fails e and e.code == "changed_elsewhere"
    }

    expect all_orders(studio) == orders
  })
}

test "work on its ads, and changes to other campaigns, don't stop a campaign from being changed" {
  play(() => {
    studio = spring_and_launch()
    change = each_change_to_spring(studio)[each(0..3)]
    studio.tick("Install Japanese")
    studio.assemble(1, "")
    studio.mia.send(moving(studio, "Launch", "2031-01-01"))
    studio.max.send(moving(studio, "spring", ""))
    studio.order(studio.mia, "Dragon Boss Install Japanese", terms_of("Spring", "2030-12-01"))
    studio.mia.send(change)
  })
}

test "canceling a campaign takes off the lists just as many open ads as its owner was told" {
  play(() => {
    studio = spring_and_launch()
    leaving = Server.campaign_changes.leaving_ads(studio.campaign("Spring").id)
    expect studio.mia.send(leaving) == 1
    expect studio.max.send(leaving) fails e and e.kind is :not_found
    studio.max.send(canceling_campaign(studio, "spring", 0))
    orders = all_orders(studio)
    expect studio.mia.send(canceling_campaign(studio, "Spring", 1)) fails e
      and e.message.starts_with("The number of ads that would leave has changed")
    expect all_orders(studio) == orders

    studio.mia.send(canceling_campaign(studio, "Launch", 0))
    studio.assemble(1, "")
    expect studio.mia.send(leaving) == 3
    studio.mia.send(canceling_campaign(studio, "Spring", 3))
    expect open_ads(studio).is_empty() and campaign_rows(studio.ada, with_finished: true).is_empty()
    expect studio.ada.send(Server.ads.sheet(1)).ad.stage is :assembled
  })
}

test "a campaign is changed whole or not at all, even if the server crashes or its disk fails" {
  play(() => {
    studio = spring_and_launch()
    (before, which) = (all_orders(studio), each(0..3))
    after = before.map(listed => listed.filter_map(((marketer, terms)) => {
      if terms.campaign != "Spring" { return (marketer, terms) }
      if which == 2 { return none }
      (
        marketer,
        if which == 0 {
          terms_of("Spring", "2030-05-01")
        } else {
          terms_of("Summer", "2030-03-20")
        },
      )
    }))

    change = each_change_to_spring(studio)[which]
    same_call = studio.mia.with_header("idempotency-key", "first-change")
    _ = simulate(() => same_call.post_call(change))
    expect [before, after].has(all_orders(studio))
    same_call.send(change)
    expect all_orders(studio) == after
  })
}

test "an order that's placed as its campaign is canceled or moved is never lost or moved unseen" {
  play(() => {
    (studio, spring) = (spring_and_launch(), terms_of("Spring", "2030-03-20"))
    studio.mia.send(canceling_orders(studio.mia, [2]))
    change = each_change_to_spring(studio)[each(0, 2)]
    ordering = studio.ordering("Dragon Boss Install Japanese", spring)
    simulate(only: [], () => {
      _ = tasks.map_index(2, i => if i == 0 {
        studio.mia.post_call(change)
      } else {
        studio.mia.post_call(ordering)
      })

      expect listed_orders(studio, 2) == [("mia", spring)]
    })
  })
}

// ## Through the page

test "an owner moves and renames a campaign, and nobody else is offered that" with test_tabs {
  play(() => {
    studio = spring_and_launch()
    (tab, others) = (
      studio.open_campaign(studio.mia, "Spring"),
      studio.open_campaign(signed_in("admin"), "Spring"),
    )
    expect tab.texts(css("main header button"))
      == ["Move", "Rename", "Swap a piece", "Cancel campaign"]
    expect others.count(css("main header button")) == 0

    tab.click("Move")
    expect tab.value("New date") == "2030-03-20"
    tab.type("New date", "2020-01-01")
    tab.click("Save")
    expect tab.is_visible("That day has already passed.")
    tab.type("New date", "2030-05-01")
    tab.click("Save")
    expect tab.texts(css("td:last-child")) == List.filled(4, Text("May 1, 2030"))

    tab.click("Rename")
    tab.type("New name", "launch")
    tab.click("Save")
    expect tab.is_visible("You already have a campaign called Launch.")
    tab.type("New name", "Summer")
    tab.click("Save")
    wait(15s)
    expect tab.texts(css("h1")) == ["Summer"] and others.texts(css("h1")) == ["Summer"]

    tab.click("Move")
    tab.type("New date", "")
    tab.click("Save")
    expect campaign_rows(studio.ada)[2] == "mia's Summer 0/1/3 lacks 4 by none"
  })
}

test "a name that's typed isn't saved or kept if its form is closed" with test_tabs {
  play(() => {
    studio = spring_with_two_ads()
    tab = studio.open_campaign(studio.mia, "Spring")
    tab.click("Rename")
    tab.type("New name", "Summer")
    tab.click("Close")
    expect campaign_rows(studio.ada) == ["mia's Spring 0/2/0 lacks 0 by 2030-03-20"]
    tab.click("Rename")
    expect tab.value("New name") == "Spring"
  })
}

test "a move is refused if the campaign changes while its date is being typed" with test_tabs {
  play(() => {
    studio = spring_and_launch()
    tab = studio.open_campaign(studio.mia, "Launch")
    tab.click("Move")
    tab.type("New date", "2030-05-01")
    studio.order(studio.mia, "Rescue Boss Install English", terms_of("Launch", "2030-03-05"))
    wait(each(0s, 15s))
    tab.click("Save")
    expect campaign_rows(studio.ada)[0] == "mia's Launch 0/1/2 lacks 3 by 2030-03-05"
    expect tab.count(css("dialog .form-error")) == 1
    tab.click("Save")
    expect campaign_rows(studio.ada)[2] == "mia's Launch 0/1/2 lacks 3 by 2030-05-01"
  })
}

// Spring has been moved to 2030-05-01 and renamed Summer, and #1 is assembled.
fn summer() -> Studio {
  studio = spring_and_launch()
  studio.tick("Install Japanese")
  studio.mia.send(moving(studio, "Spring", "2030-05-01"))
  studio.mia.send(renaming(studio, "Spring", "Summer"))
  studio.assemble(1, "https://example.com/1")
  studio
}

test "canceling is refused if another tab has changed the campaign, and can be tried again"
    with test_tabs {
  play(() => {
    studio = summer()
    tab = studio.open_campaign(studio.mia, "Summer")
    expect spreadsheet_ends(tab)[1..] == [
      "2: 2030-05-01,",
      "3: 2030-05-01,",
      "4: 2030-05-01,",
      "1: 2030-05-01,https://example.com/1",
    ]

    tab.click("Cancel campaign")
    expect tab.has_text(css("dialog"), "1 open ad will leave the lists.")
    other_tab = studio.mia.open_tab("/ads/3")
    other_tab.click("Change my order for Summer")
    other_tab.type("Due", "2030-05-02")
    other_tab.click("Save")
    other_tab.close()
    wait(each(0s, 15s))
    tab.click("Yes, cancel")
    expect tab.texts(css("h1")) == ["Summer"] and open_ads(studio).size == 3
    expect tab.has_text(css("#notices"), "changed")

    tab.click("Cancel campaign")
    tab.click("Yes, cancel")
    expect tab.is_visible("Canceled Summer.")
      and tab.texts(css(".row-link")) == ["Launch", "spring"]
    tab.close()

    kill()
    start([])
    expect open_ads(studio) == ["#2 2030-03-05", "#4 2030-04-01"]
    expect campaign_rows(studio.ada, with_finished: true)
      == ["mia's Launch 1/0/1 lacks 1 by 2030-03-05", "max's spring 0/0/1 lacks 1 by 2030-04-01"]
  })
}

test "a finished campaign is hidden, and a leaver's come back as they were" with test_tabs {
  play(() => {
    (studio, admin) = (summer(), signed_in("admin"))
    studio.mia.send(canceling_campaign(studio, "Summer", 1))
    studio.tick("Dragon Japanese")
    studio.assemble(2, "")
    studio.order(studio.max, "Rescue Boss Install English")
    maxes: List<Text> = [
      "max's spring 0/0/1 lacks 1 by 2030-04-01",
      "max's No campaign 0/0/1 lacks 1 by none",
    ]
    expect open_ads(studio) == ["#3 none", "#4 2030-04-01"] and campaign_rows(studio.ada) == maxes
    expect campaign_rows(studio.ada, with_finished: true)
      == [maxes[0], "mia's Launch 2/0/0 lacks 0 by none", maxes[1]]

    (title, max_id) = (each("spring", "No campaign"), id_of(admin, "max"))
    (sheet, tab) = (sheet_of(studio, title), studio.open_campaign(studio.ada, title))
    disable_and_set_aside(admin, max_id)
    tab.reload()
    expect tab.is_visible("There's no such campaign.") and campaign_rows(studio.ada).is_empty()

    _ = admin.send(Server.people.set_disabled(max_id, false))
    expect campaign_rows(studio.ada) == maxes and sheet_of(studio, title) == sheet
  })
}
