import calls { ExportCall }
import tasks
import test_tabs { BrowserTab, css }
import server/scenarios { kill, start, wait }
import ./account { joined, signed_in }
import ./ads
import ./assembly
import ./languages
import ./main { play }
import ./people { id_of }
import ./pieces { Details }
import ./queue
import ./support/answers { ad_rows, campaign_rows, listed_orders, video_rows }
import ./support/pages { shelf_counts, start_swap }
import ./support/requests { due_on, moving, seen_now, swapping, terms_of }
import ./support/studio { numbered, open_studio, Studio }

with scenarios

// Each has how many ads it would finish.
fn make_next(studio: Studio) -> List<Text> {
  studio.ada.send(Server.queue.list()).jobs.map(job => "{job.title} {job.finishes}")
}

// Mia's Spring has three ads with Install, which is retired. The first is assembled, and a swap to
// Bonus would make the second ready. Star is another closing card that's retired.
fn spring_with_install() -> Studio {
  var studio = open_studio()
  for video in ["Dragon Japanese", "Bonus Japanese"] { studio.tick(video) }
  studio.add_piece(:closing, Details { name: "Star" })
  studio.retire("Star")
  studio.order(studio.mia, "Dragon Boss Install English,Japanese", terms_of("Spring", "2030-03-20"))
  studio.order(studio.mia, "Rescue Boss Install English", terms_of("Spring", "2030-03-10"))
  studio.assemble(1, "")
  studio.retire("Install")
  studio
}

fn spring_with_bonus() -> Studio {
  studio = spring_with_install()
  expect studio.mia.send(swapping(studio, "Spring", "Install", "Bonus")) == 2
  studio
}

const ads_with_bonus: List<Text> = [
  "#1 Dragon Boss Install English assembled 2030-03-20",
  "#4 Dragon Boss Bonus Japanese ready 2030-03-20",
  "#5 Rescue Boss Bonus English waiting 2030-03-10",
]

test "a swap gives a campaign's open ads the new piece, and leaves its assembled ones alone" {
  play(() => {
    studio = spring_with_bonus()
    if each(false, true) {
      kill()
      start([])
    }

    expect ad_rows(studio, "Spring") == ads_with_bonus
    expect campaign_rows(studio.ada) == ["mia's Spring 1/1/1 lacks 2 by 2030-03-10"]
    expect make_next(studio) == ["Rescue in English 0", "Bonus in English 0"]
  })
}

test "a swap needs a piece of an open ad, and another of its kind that isn't retired" {
  play(() => {
    studio = spring_with_bonus()
    seen = seen_now(studio, "Spring")
    for (old_name, new_name, message) in [
      ("Install", "Bonus", "None of this campaign's open ads has Install."),
      ("Bonus", "Star", "Star has been retired, so it can't be swapped in."),
      ("Bonus", "Dragon", "Dragon isn't one of the closing cards."),
      ("Bonus", "Bonus", "Bonus can't be swapped for itself."),
      ("Bonus", "Japanese", "That piece isn't on the list."),
      ("English", "Japanese", "That piece isn't on the list."),
    ] {
      expect studio.mia.send(swapping(studio, "Spring", old_name, new_name)) fails e
        and e.message == message
    }

    expect ad_rows(studio, "Spring") == ads_with_bonus
    expect seen_now(studio, "Spring").value == seen.value
  })
}

test "only a campaign's owner can swap a piece in it, and only while she may order ads" {
  play(() => {
    (studio, admin) = (spring_with_bonus(), signed_in("admin"))
    (swap, mia_id) = (swapping(studio, "Spring", "Rescue", "Dragon"), id_of(admin, "mia"))
    _ = admin.send(Server.people.set_role(mia_id, :artist))
    for person in [copy studio.max, copy studio.ada, copy admin, joined("nia"), copy studio.mia] {
      expect person.send(swap) fails e and e.kind is :forbidden
    }

    expect ad_rows(studio, "Spring") == ads_with_bonus
    _ = admin.send(Server.people.set_role(mia_id, each(:marketer, :admin)))
    expect studio.mia.send(swap) == 1
  })
}

test "a swap is refused if the campaign has changed, and keeps a retired language" {
  play(() => {
    studio = spring_with_bonus()
    stale = swapping(studio, "Spring", "Rescue", "Dragon")
    studio.mia.send(moving(studio, "Spring", "2030-05-01"))
    expect studio.mia.send(stale) fails e and e.code == "changed_elsewhere"
    expect studio.mia.send(swapping(studio, "Spring", "Rescue", "Dragon")) == 1
    expect ad_rows(studio, "Spring")[2..] == ["#6 Dragon Boss Bonus English waiting 2030-05-01"]
    expect video_rows(studio, "Spring") == ["Bonus in English 1 by 2030-05-01"]

    studio.ada.send(Server.languages.set_retired(studio.id("Japanese"), true))
    expect studio.mia.send(swapping(studio, "Spring", "Boss", "Puzzle")) == 2
    expect ad_rows(studio, "Spring") == [
      "#1 Dragon Boss Install English assembled 2030-05-01",
      "#7 Dragon Puzzle Bonus Japanese waiting 2030-05-01",
      "#8 Dragon Puzzle Bonus English waiting 2030-05-01",
    ]

    expect video_rows(studio, "Spring")
      == ["Puzzle 1 by 2030-05-01", "Bonus in English 0 by 2030-05-01"]
  })
}

test "other campaigns keep the old ad, and share the new one" {
  play(() => {
    studio = open_studio()
    (spring, launch, maxes) =
      (terms_of("Spring", "2030-03-20"), terms_of("Launch", ""), terms_of("Spring", "2030-04-01"))
    studio.order(studio.mia, "Dragon Boss Install Japanese", spring)
    wait(1s)
    studio.order(studio.mia, "Dragon Boss Install,Bonus Japanese", launch)
    wait(1s)
    studio.order(studio.max, "Dragon Boss Install,Bonus Japanese", maxes)
    expect studio.mia.send(swapping(studio, "Spring", "Install", "Bonus")) == 1
    expect listed_orders(studio, 1) == [("mia", launch), ("max", maxes)]
    expect listed_orders(studio, 2) == [("mia", spring), ("mia", launch), ("max", maxes)]
  })
}

test "if the campaign has the new ad already, it's left with one order and the earlier date" {
  play(() => {
    (bonus_day, install_day, kept) = each(
      ("2030-03-10", "2030-03-20", "2030-03-10"),
      ("2030-03-20", "2030-03-10", "2030-03-10"),
      ("9999-12-31", "", "9999-12-31"),
      ("", "2030-03-20", "2030-03-20"),
      ("", "", "none"),
    )

    studio = open_studio()
    studio.order(studio.mia, "Dragon Boss Bonus English", terms_of("Spring", bonus_day))
    studio.order(studio.mia, "Dragon Boss Install English", terms_of("Spring", install_day))
    expect studio.mia.send(swapping(studio, "Spring", "Bonus", "Install", merging: 1)) == 1
    expect ad_rows(studio, "Spring") == ["#2 Dragon Boss Install English ready {kept}"]
  })
}

test "a new ad that's assembled stays so, and keeps any date that the campaign had for it" {
  play(() => {
    (install_campaign, kept, merging) =
      each(("Spring", "2030-03-20", 1), ("Launch", "2030-03-10", 0))
    studio = open_studio()
    studio.order(studio.mia, "Dragon Boss Bonus English", terms_of("Spring", "2030-03-10"))
    studio.order(
      studio.mia,
      "Dragon Boss Install English",
      terms_of(install_campaign, "2030-03-20"),
    )
    studio.assemble(2, "")
    expect studio.mia.send(swapping(studio, "Spring", "Bonus", "Install", merging)) == 1
    expect ad_rows(studio, "Spring") == ["#2 Dragon Boss Install English assembled {kept}"]
  })
}

test "a swap keeps the other pieces if they're retired, and swapping back finds the old ads" {
  play(() => {
    studio = spring_with_install()
    before = ad_rows(studio, "Spring")
    expect studio.mia.send(swapping(studio, "Spring", "Boss", "Puzzle")) == 2
    expect ad_rows(studio, "Spring")[1] == "#4 Dragon Puzzle Install Japanese waiting 2030-03-20"
    expect studio.ada.send(Server.ads.sheet(2)).ad.stage is :canceled
    expect studio.mia.send(swapping(studio, "Spring", "Puzzle", "Boss")) == 2
    expect ad_rows(studio, "Spring") == before
  })
}

test "a swap happens whole or not at all, even if the server crashes or its disk fails" {
  play(() => {
    studio = spring_with_install()
    (before, swap) = (ad_rows(studio, "Spring"), swapping(studio, "Spring", "Install", "Bonus"))
    same_call = studio.mia.with_header("idempotency-key", "first-swap")
    _ = simulate(() => same_call.post_call(swap))
    expect [before, ads_with_bonus].has(ad_rows(studio, "Spring"))
    expect same_call.send(swap) == 2
    expect ad_rows(studio, "Spring") == ads_with_bonus
  })
}

test "of two swaps that are sent at once, just one is saved" {
  play(() => {
    studio = spring_with_install()
    swaps = [
      swapping(studio, "Spring", "Install", "Bonus"),
      swapping(studio, "Spring", "Boss", "Puzzle"),
    ]
    simulate(only: [], () => {
      is_saved = tasks.map_index(2, i => studio.mia.post_call(swaps[i]).status() == 200)
      expect is_saved[0] != is_saved[1]
      expect ad_rows(studio, "Spring")[1..]
        == if is_saved[0] {
          ads_with_bonus[1..]
        } else {
          [
            "#4 Dragon Puzzle Install Japanese waiting 2030-03-20",
            "#5 Rescue Puzzle Install English waiting 2030-03-10",
          ]
        }
    })
  })
}

test "an ad that's assembled as its piece is swapped stays in the campaign just if that came first" {
  play(() => {
    studio = open_studio()
    studio.order(studio.mia, "Dragon Boss Install English", terms_of("Spring", ""))
    swap = swapping(studio, "Spring", "Install", "Bonus")
    simulate(only: [], () => {
      replies = tasks.map_index(2, i => if i == 0 {
        studio.mia.post_call(swap)
      } else {
        studio.ada.post_call(Server.assembly.mark([1]))
      })

      expect studio.ada.send(Server.ads.sheet(1)).ad.stage is :assembled
      expect ad_rows(studio, "Spring")
        == if replies[0].status() == 200 {
          ["#2 Dragon Boss Bonus English waiting none"]
        } else {
          ["#1 Dragon Boss Install English assembled none"]
        }
    })
  })
}

// ## Through the page

// The list's name is old_id or new_id.
fn offered(tab: BrowserTab, list: Str) -> List<Text> {
  tab.texts(css("select[name={list}] option:not([value=''])"))
}

test "the form offers only what can be swapped, and every screen follows a swap" with test_tabs {
  play(() => {
    studio = spring_with_install()
    (tab, adas) = (studio.open_campaign(studio.mia, "Spring"), studio.ada.open_tab("/"))
    expect shelf_counts(adas) == ["2", "0", "2", "1"]
    tab.click("Swap a piece")
    expect offered(tab, "old_id") == ["Dragon", "Rescue", "Boss", "Install (retired)"]
    for (old_name, new_name) in [
      ("Dragon", "Rescue"), ("Boss", "Puzzle"), ("Install (retired)", "Bonus"),
    ] {
      tab.type("Old piece", old_name)
      expect offered(tab, "new_id") == [new_name]
    }

    tab.type("New piece", "Bonus")
    tab.click("Save")
    expect tab.is_visible("2 ads were swapped.") and tab.count(css("dialog")) == 0
    expect tab.has_text(css("hgroup"), "1 assembled, 1 ready, 1 waiting")
    expect shelf_counts(tab) == ["3", "2"] and ad_rows(studio, "Spring") == ads_with_bonus
    wait(15s)
    expect shelf_counts(adas) == ["2", "1", "1", "1"]

    tab.click("Swap a piece")
    expect offered(tab, "old_id") == ["Dragon", "Rescue", "Boss", "Bonus"]
    tab.type("Old piece", "Bonus")
    expect offered(tab, "new_id").is_empty()
    expect tab.is_visible("There's no other closing card to use. An artist can add one.")
  })
}

test "the swap is only offered to a campaign's owner, while she may order ads" with test_tabs {
  play(() => {
    (studio, admin) = (spring_with_bonus(), signed_in("admin"))
    _ = admin.send(Server.people.set_role(id_of(admin, "mia"), :artist))
    person = each(copy studio.max, copy studio.ada, copy admin, copy studio.mia)
    tab = studio.open_campaign(person, "Spring")
    expect tab.texts(css("h1")) == ["Spring"] and not tab.is_visible("Swap a piece")
    expect person.send(Server.swaps.candidates(studio.campaign("Spring").id)) fails _
  })
}

test "a swap is refused if another tab moves the campaign, and can be tried again" with test_tabs {
  play(() => {
    studio = spring_with_bonus()
    (tab, other_tab) =
      (studio.open_campaign(studio.mia, "Spring"), studio.open_campaign(studio.mia, "Spring"))
    start_swap(tab, "Rescue", "Dragon")
    other_tab.click("Move")
    other_tab.type("New date", "2030-05-01")
    other_tab.click("Save")
    wait(each(0s, 15s))
    tab.click("Save")
    expect tab.has_text(css("dialog .form-error"), "changed")
    expect ad_rows(studio, "Spring")[2] == "#5 Rescue Boss Bonus English waiting 2030-05-01"
    tab.click("Save")
    expect tab.is_visible("1 ad was swapped.")
    expect ad_rows(studio, "Spring")[2] == "#6 Dragon Boss Bonus English waiting 2030-05-01"
  })
}

test "if the new piece is retired while the form is open, no other is used instead" with test_tabs {
  play(() => {
    var studio = spring_with_install()
    studio.add_piece(:closing, Details { name: "Seal" })
    (before, tab) = (ad_rows(studio, "Spring"), studio.open_campaign(studio.mia, "Spring"))
    start_swap(tab, "Install (retired)", "Bonus")
    studio.retire("Bonus")
    (delay, message) = each(
      (0s, "Bonus has been retired, so it can't be swapped in."),
      (15s, "Choose one of the options."),
    )

    wait(delay)
    tab.click("Save")
    expect tab.is_visible(message) and ad_rows(studio, "Spring") == before
  })
}

test "a finished campaign has no piece to swap" with test_tabs {
  play(() => {
    studio = open_studio()
    studio.order(studio.mia, "Dragon Boss Install English")
    studio.assemble(1, "")
    tab = studio.open_campaign(studio.mia, "No campaign")
    tab.click("Swap a piece")
    expect tab.is_visible("All of its ads are assembled.") and offered(tab, "old_id").is_empty()
  })
}

test "2,000 late ads with no campaign are swapped in one step, and stay late" with test_tabs {
  set_time_limit(2m)
  play(() => {
    var studio = open_studio()
    (openings, scenes, spoken) = (numbered("O", 4), numbered("S", 25), numbered("L", 20))
    for name in openings { studio.add_piece(:opening, Details { name }) }
    for name in scenes { studio.add_piece(:scene, Details { name }) }
    for name in spoken { studio.add_language(name) }
    for opening in openings {
      names = "{opening} {scenes.join(",")} Install {spoken.join(",")}"
      studio.order(studio.mia, names, due_on("2027-03-01"))
    }

    wait(48h)
    tab = studio.open_campaign(studio.mia, "No campaign")
    start_swap(tab, "Install", "Bonus")
    tab.click("Save")
    expect tab.is_visible("2,000 ads were swapped.")
    expect tab.has_text(css("hgroup"), "0 assembled, 0 ready, 2,000 waiting · Due Mar 1, late")
    rows = ad_rows(studio, "No campaign")
    expect rows.size == 2_000
      and rows.all(it => it.contains(" Bonus ") and it.ends_with(" waiting 2027-03-01"))
  })
}
