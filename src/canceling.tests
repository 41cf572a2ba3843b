// Canceling selected orders that have changed since they were chosen.
import test_tabs { BrowserTab, css }
import server/scenarios { becomes_true, wait }
import ./campaigns { campaign_rows }
import ./main { play }
import ./orders { terms_of }
import ./studio { canceling, open_wordless_studio, Studio }
import ./swaps { ad_rows, swapping }

with scenarios

const four_ads = "Hook,Chase Boss Logo English,German"

const refusal =
  "Your orders have changed since they were shown, so nothing was canceled. Try again."

fn spring_with_four_ads() -> Studio {
  studio = open_wordless_studio()
  studio.order(studio.mia, four_ads, terms_of("Spring", ""))
  studio
}

type Screen = first | campaign | ad

// Returns Mia's tab, which is asking her to confirm.
fn begin_canceling(studio: Studio, screen: Screen) -> BrowserTab {
  tab = match screen {
    :first => studio.mia.open_tab("/")
    :campaign => studio.open_campaign(studio.mia, "Spring")
    :ad => studio.mia.open_tab("/ads/1")
  }

  if screen is :ad { tab.click("Cancel my order for Spring") } else { cancel_all(tab) }
  tab
}

fn cancel_all(tab: BrowserTab) {
  tab.click(css("thead input"))
  tab.click("Cancel 4 of mine")
}

fn confirm_without_hearing_of(tab: BrowserTab, change: fn()) {
  tab.set_network(:offline)
  change()
  tab.click("Yes, cancel")
  tab.set_network(:ok)
  expect becomes_true(10s, () => tab.count(css(".toast")) > 0 or tab.is_visible(refusal))
}

test "a cancel from before a swap is refused, and the new ads can be canceled" with test_tabs {
  play(() => {
    (studio, screen) = (spring_with_four_ads(), each(Screen.campaign, :first, :ad))
    tab = begin_canceling(studio, screen)
    address = tab.address()
    confirm_without_hearing_of(tab, () => {
      _ = studio.mia.send(swapping(studio, "Spring", "Logo", "Badge"))
    })

    expect tab.count(css(".toast")) == 0 and tab.is_visible(refusal) and tab.address() == address
    expect ad_rows(studio, "Spring").count(it => it.contains("Badge")) == 4
    if screen is :ad { tab.click("Ads") }
    cancel_all(tab)
    tab.click("Yes, cancel")
    expect tab.is_visible("Canceled 4 orders.") and campaign_rows(studio.ada).is_empty()
  })
}

test "a cancel is refused if one of its orders has been canceled already" with test_tabs {
  play(() => {
    studio = spring_with_four_ads()
    tab = begin_canceling(studio, each(Screen.all))
    confirm_without_hearing_of(tab, () => studio.mia.send(canceling(studio.mia, 1)))
    expect tab.count(css(".toast")) == 0 and tab.is_visible(refusal)
    expect ad_rows(studio, "Spring").size == 3
  })
}

test "a cancel goes ahead if someone else has ordered the same ads meanwhile" with test_tabs {
  play(() => {
    studio = spring_with_four_ads()
    tab = begin_canceling(studio, each(Screen.campaign, :first))
    confirm_without_hearing_of(tab, () => studio.order(studio.max, four_ads))
    expect tab.is_visible("Canceled 4 orders.")
    expect [1, 2, 3, 4].all(number => studio.marketers(number) == "max")
  })
}

test "a cancel that's saved is reported as done, even if its reply is lost" with test_tabs {
  play(() => {
    (studio, screen) = (spring_with_four_ads(), each(Screen.all))
    tab = begin_canceling(studio, screen)
    tab.set_network(:lost_reply(1), only: "orders/cancel")
    tab.click("Yes, cancel")
    tab.set_network(:offline)
    expect studio.marketers(1) == ""
    wait(each(1s, 2m))
    tab.set_network(:ok)
    done = if screen is :ad { "Canceled 1 order." } else { "Canceled 4 orders." }
    expect becomes_true(1m, () => tab.is_visible(done)) and not tab.is_visible(refusal)
  })
}
