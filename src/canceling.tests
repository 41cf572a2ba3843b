// Canceling selected orders that have changed since they were chosen.
import tasks
import test_tabs { BrowserTab, css }
import server/scenarios { becomes_true, wait }
import ./main { play }
import ./orders { Terms }
import ./support/answers { ad_rows, campaign_rows, listed_orders }
import ./support/requests { canceling_orders, changing, due_on, renaming, swapping, terms_of }
import ./support/studio { open_wordless_studio, spring_with_two_ads, Studio }

with scenarios

const four_ads = "Hook,Chase Boss Logo English,German"

const refusal =
  "Your orders have changed since they were shown, so nothing was canceled. Try again."

fn spring_with_four_ads() -> Studio {
  studio = open_wordless_studio()
  studio.order(studio.mia, four_ads, terms_of("Spring", ""))
  studio
}

type Screen = first | campaign | ad

// Returns Mia's tab, which is asking her to confirm.
fn begin_canceling(studio: Studio, screen: Screen) -> BrowserTab {
  tab = match screen {
    :first => studio.mia.open_tab("/")
    :campaign => studio.open_campaign(studio.mia, "Spring")
    :ad => studio.mia.open_tab("/ads/1")
  }

  if screen is :ad {
    tab.click("Cancel my order for Spring")
  } else {
    select_all_and_press_cancel(tab, 4)
  }

  tab
}

fn select_all_and_press_cancel(tab: BrowserTab, count: Int) {
  tab.click(css("thead input"))
  tab.click("Cancel {count} of mine")
}

fn confirm_without_hearing_of(tab: BrowserTab, change: fn()) {
  tab.set_network(:offline)
  change()
  tab.click("Yes, cancel")
  tab.set_network(:ok)
  expect becomes_true(10s, () => tab.count(css(".toast")) > 0 or tab.is_visible(refusal))
}

test "a cancel from before a swap is refused, and the new ads can be canceled" with test_tabs {
  play(() => {
    (studio, screen) = (spring_with_four_ads(), each(Screen.campaign, :first, :ad))
    tab = begin_canceling(studio, screen)
    address = tab.address()
    confirm_without_hearing_of(tab, () => {
      _ = studio.mia.send(swapping(studio, "Spring", "Logo", "Badge"))
    })

    expect tab.count(css(".toast")) == 0 and tab.is_visible(refusal) and tab.address() == address
    expect ad_rows(studio, "Spring").count(it => it.contains("Badge")) == 4
    if screen is :ad { tab.click("Ads") }
    select_all_and_press_cancel(tab, 4)
    tab.click("Yes, cancel")
    expect tab.is_visible("Canceled 4 orders.") and campaign_rows(studio.ada).is_empty()
  })
}

test "a cancel is refused if one of its orders has been canceled already" with test_tabs {
  play(() => {
    studio = spring_with_four_ads()
    tab = begin_canceling(studio, each(Screen.all))
    confirm_without_hearing_of(tab, () => studio.mia.send(canceling_orders(studio.mia, [1])))
    expect tab.count(css(".toast")) == 0 and tab.is_visible(refusal)
    expect ad_rows(studio, "Spring").size == 3
  })
}

test "a cancel is stopped if the screen hears of the change while it's asking" with test_tabs {
  play(() => {
    (studio, is_swap) = (spring_with_four_ads(), each(false, true))
    tab = begin_canceling(studio, each(Screen.all))
    if is_swap {
      _ = studio.mia.send(swapping(studio, "Spring", "Logo", "Badge"))
    } else {
      studio.mia.send(canceling_orders(studio.mia, [1]))
    }

    before = ad_rows(studio, "Spring")
    wait(15s)

    // The question is taken away if its button has gone.
    if tab.is_visible("Yes, cancel") { tab.click("Yes, cancel") }
    expect tab.texts(css("[role=alert]")).any(it => it.contains("changed"))
    expect tab.count(css(".toast")) == 0 and ad_rows(studio, "Spring") == before
  })
}

test "a cancel goes ahead if someone else has ordered the same ads meanwhile" with test_tabs {
  play(() => {
    studio = spring_with_four_ads()
    tab = begin_canceling(studio, each(Screen.campaign, :first))
    confirm_without_hearing_of(tab, () => studio.order(studio.max, four_ads))
    expect tab.is_visible("Canceled 4 orders.")
    expect [1, 2, 3, 4].all(number => studio.marketers(number) == "max")
  })
}

test "a cancel that's saved is reported as done, even if its reply is lost" with test_tabs {
  play(() => {
    (studio, screen) = (spring_with_four_ads(), each(Screen.all))
    tab = begin_canceling(studio, screen)
    tab.set_network(:lost_reply(1), only: "orders/cancel")
    tab.click("Yes, cancel")
    tab.set_network(:offline)
    expect studio.marketers(1) == ""
    wait(each(1s, 2m))
    tab.set_network(:ok)
    done = if screen is :ad { "Canceled 1 order." } else { "Canceled 4 orders." }
    expect becomes_true(1m, () => tab.is_visible(done)) and not tab.is_visible(refusal)
  })
}

test "a cancel is refused if an order has gone to another campaign and back" with test_tabs {
  play(() => {
    studio = spring_with_two_ads()
    (spring, launch) = (terms_of("Spring", "2030-03-20"), terms_of("Launch", "2030-03-20"))
    tab = studio.open_campaign(studio.mia, "Spring")
    select_all_and_press_cancel(tab, 2)
    confirm_without_hearing_of(tab, () => {
      _ = studio.mia.send(changing(studio.mia, 1, spring, launch))
      _ = studio.mia.send(changing(studio.mia, 1, launch, spring))
    })

    expect tab.is_visible(refusal) and ad_rows(studio, "Spring").size == 2
  })
}

test "a cancel goes ahead after a renaming, and a repeat that changes no date" with test_tabs {
  play(() => {
    studio = spring_with_two_ads()
    tab = studio.open_campaign(studio.mia, "Spring")
    select_all_and_press_cancel(tab, 2)
    confirm_without_hearing_of(tab, () => {
      studio.mia.send(renaming(studio, "Spring", "Summer"))
      studio.order(studio.mia, "Hook Boss Logo English,German", terms_of("Summer", "2030-04-01"))
    })

    expect tab.is_visible("Canceled 2 orders.")
    expect campaign_rows(studio.mia, with_finished: true).is_empty()
  })
}

test "a cancel is refused after a repeat that brings the dates forward" with test_tabs {
  play(() => {
    studio = spring_with_two_ads()
    tab = studio.open_campaign(studio.mia, "Spring")
    select_all_and_press_cancel(tab, 2)
    confirm_without_hearing_of(tab, () => {
      studio.order(studio.mia, "Hook Boss Logo English,German", terms_of("Spring", "2030-03-10"))
    })

    expect tab.is_visible(refusal)
    expect ad_rows(studio, "Spring")
      == ["#1 Hook Boss Logo English ready 2030-03-10", "#2 Hook Boss Logo German ready 2030-03-10"]
  })
}

type Meanwhile = order_for_launch | change_to_launch | change_date

test "a cancel is refused if its screen didn't know of an order, or of a change to one" {
  play(() => {
    (studio, hook) = (open_wordless_studio(), "Hook Boss Logo English")
    (mia, launch) = (studio.mia, Terms { campaign: "Launch" })
    studio.order(mia, hook)
    stale = canceling_orders(mia, [1])
    match each(Meanwhile.all) {
      :order_for_launch => studio.order(mia, hook, launch)
      :change_to_launch => _ = mia.send(changing(mia, 1, Terms {}, launch))
      :change_date => _ = mia.send(changing(mia, 1, Terms {}, due_on("2027-03-02")))
    }

    orders = listed_orders(studio, 1)
    expect mia.send(stale) fails e and e.code == "changed_elsewhere"
    expect listed_orders(studio, 1) == orders
  })
}

test "of a cancel and a swap that are sent at once, just one is saved" {
  play(() => {
    studio = spring_with_four_ads()
    (cancel, swap) =
      (canceling_orders(studio.mia, [1]), swapping(studio, "Spring", "Logo", "Badge"))
    simulate(only: [], () => {
      replies = tasks.map_index(2, i => if i == 0 {
        studio.mia.post_call(cancel)
      } else {
        studio.mia.post_call(swap)
      })

      (is_canceled, is_swapped) = (replies[0].status() == 200, replies[1].status() == 200)
      expect is_canceled != is_swapped
      expect ad_rows(studio, "Spring").size == if is_canceled { 3 } else { 4 }
    })
  })
}

// ## Against a plain list

type Season = spring | summer

// Each stands for the English ad that has this opening, with Boss and Logo.
table Opening | piece: Str | number: Int {
  hook        | "Hook"     | 1
  chase       | "Chase"    | 2
}

type Step = order(Season, Opening) | cancel(Season, Opening) | swap_out(Season, Opening)
type Steps = List<Step> where it.size <= 6

// Mia's orders. Each that's placed or swapped gets a serial that no other has had.
data Model { serials: Map<(Season, Opening), Int> = Map(), count: Int = 0 }

fn Model.add(edit self, season: Season, opening: Opening) {
  @count += 1
  _ = @serials.get_or_insert((season, opening), @count)
}

fn Model.take_step(edit self, studio: Studio, step: Step) {
  match step {
    :order(season, opening) => {
      studio.order(studio.mia, "{opening.piece} Boss Logo English", terms_of(season.name, ""))
      @add(season, opening)
    }
    :cancel(season, opening) => if @serials.swap_remove((season, opening)) is not none {
      studio.mia.send(
        canceling_orders(studio.mia, [opening.number], studio.campaign(season.name).id)
      )
    }
    :swap_out(season, opening) => if @serials.swap_remove((season, opening)) is not none {
      other: Opening = if opening is :hook { :chase } else { :hook }
      merging = if @serials.has((season, other)) { 1 } else { 0 }
      _ = studio.mia.send(swapping(studio, season.name, opening.piece, other.piece, merging))
      @add(season, other)
    }
  }
}

fn check_cancel_after(steps: [Step], chosen: [Opening], only: Season?) {
  studio = open_wordless_studio()
  var model = Model {}
  for season in Season.all {
    for opening in Opening.all { model.take_step(studio, :order(season, opening)) }
  }

  campaign_id = only.map(season => studio.campaign(season.name).id)
  cancel = canceling_orders(studio.mia, chosen.map(it => it.number), campaign_id)
  shown = copy model.serials
  for step in steps { model.take_step(studio, step) }

  var is_current = true
  for (season, opening), serial in shown {
    if not chosen.has(opening) { continue }
    now = model.serials.get((season, opening))
    if now != serial and (now is not none or (only else season) == season) { is_current = false }
  }

  expect studio.mia.post_call(cancel).status() == if is_current { 200 } else { 400 }
  if is_current {
    model.serials.retain((key, _) => not chosen.has(key.1) or (only else key.0) != key.0)
  }

  for opening in Opening.all {
    expect listed_orders(studio, opening.number).map(it => Text(it.1.campaign)).sorted()
      == Season.all.filter(it => model.serials.has((it, opening))).map(it => Text(it.name))
  }
}

test "a cancel removes the very orders that were chosen, or nothing" (
  steps: Steps,
  is_both: Bool,
  only: Season?,
) {
  set_time_limit(3m)
  play(() => check_cancel_after(steps, Opening.all[..if is_both { 2 } else { 1 }], only))
}

test "a cancel is refused even if an order just like the chosen one has taken its place" {
  steps = each<List<Step>>(
    [:cancel(:spring, :hook), :order(:spring, :hook)],
    [:swap_out(:spring, :hook), :swap_out(:spring, :chase)],
    [:cancel(:spring, :hook), :swap_out(:spring, :chase)],
  )
  play(() => check_cancel_after(steps, [:hook], each(some(Season.spring), none)))
}
