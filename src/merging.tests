// Swaps that make two of a campaign's ads one.
import calls { Seen }
import test_tabs { BrowserTab, css }
import server/scenarios { wait }
import ./main { play }
import ./swaps
import ./ads
import ./assembly
import ./pieces { Details }
import ./support/answers { ad_rows }
import ./support/pages { start_swap }
import ./support/requests { swapping, terms_of }
import ./support/studio { open_wordless_studio, Studio }

with scenarios

const warning =
  "1 ad will become one with an ad that Spring already has. Swapping back won't separate them."

const refusal = "The number of ads that would merge has changed, so nothing was swapped. Try again."

// The ads with Hook are #1 in English and #2 in German, and #3 has Chase in English.
fn spring_with_three_ads() -> Studio {
  studio = open_wordless_studio()
  studio.order(studio.mia, "Hook Boss Logo English,German", terms_of("Spring", "2030-05-01"))
  studio.order(studio.mia, "Chase Boss Logo English", terms_of("Spring", "2030-03-10"))
  studio
}

fn swap_hook_for_chase(studio: Studio) -> BrowserTab {
  tab = studio.open_campaign(studio.mia, "Spring")
  start_swap(tab, "Hook", "Chase")
  tab.click("Save")
  tab
}

test "a swap that merges ads asks first, and one that merges none doesn't" with test_tabs {
  play(() => {
    studio = spring_with_three_ads()
    before = ad_rows(studio, "Spring")
    tab = swap_hook_for_chase(studio)
    expect ad_rows(studio, "Spring") == before and tab.is_visible(warning)
    tab.click("No, keep")
    expect ad_rows(studio, "Spring") == before and tab.count(css(".toast")) == 0

    tab.click("Save")
    tab.click("Yes, swap")
    expect tab.is_visible("2 ads were swapped.") and tab.count(css("dialog")) == 0
    expect ad_rows(studio, "Spring") == [
      "#3 Chase Boss Logo English ready 2030-03-10",
      "#4 Chase Boss Logo German ready 2030-05-01",
    ]

    start_swap(tab, "Logo", "Badge")
    tab.click("Save")
    expect tab.count(css("dialog")) == 0
    expect ad_rows(studio, "Spring").count(it => it.contains("Badge")) == 2
  })
}

test "ads that merge have the date that either of them had" with test_tabs {
  play(() => {
    studio = open_wordless_studio()
    for (names, day) in [
      ("Logo English", "2030-03-10"),
      ("Logo German", ""),
      ("Badge English", ""),
      ("Badge German", "2030-05-01"),
    ] {
      studio.order(studio.mia, "Hook Boss {names}", terms_of("Spring", day))
    }

    tab = studio.open_campaign(studio.mia, "Spring")
    start_swap(tab, "Logo", "Badge")
    tab.click("Save")
    expect tab.is_visible("Merge 2 ads for good?")
    tab.click("Yes, swap")
    expect tab.is_visible("2 ads were swapped.")
    expect ad_rows(studio, "Spring") == [
      "#3 Hook Boss Badge English ready 2030-03-10",
      "#4 Hook Boss Badge German ready 2030-05-01",
    ]
  })
}

test "a swap is refused if fewer ads would merge than were confirmed" with test_tabs {
  play(() => {
    studio = spring_with_three_ads()
    tab = swap_hook_for_chase(studio)
    expect tab.is_visible(warning)
    studio.assemble(1, "")
    before = ad_rows(studio, "Spring")
    wait(each(0s, 15s))
    tab.click("Yes, swap")
    expect tab.is_visible(refusal) and ad_rows(studio, "Spring") == before
    tab.click("Save")
    expect tab.is_visible("1 ad was swapped.") and ad_rows(studio, "Spring").size == 3
  })
}

test "an ad that would become one with an assembled ad is counted" with test_tabs {
  play(() => {
    studio = spring_with_three_ads()
    studio.assemble(3, "")
    tab = swap_hook_for_chase(studio)
    expect tab.is_visible(warning)
    tab.click("Yes, swap")
    expect ad_rows(studio, "Spring").size == 2
  })
}

test "a swap that would have merged none is refused if an ad is reopened on its way"
    with test_tabs {
  play(() => {
    studio = spring_with_three_ads()
    studio.assemble(1, "")
    tab = studio.open_campaign(studio.mia, "Spring")
    start_swap(tab, "Hook", "Chase")
    tab.set_network(:late_request(1s), only: "swaps/swap")
    tab.click("Save")
    assembled = studio.ada.send(Server.ads.sheet(1)).assembled else panic("it was just marked")
    studio.ada.send(Server.assembly.take_back(Seen.of(assembled)))
    wait(5s)
    expect tab.is_visible(refusal) and ad_rows(studio, "Spring").size == 3
    tab.click("Save")
    expect tab.is_visible(warning)
  })
}

test "only the campaign's own ads are counted, and no other number is accepted" {
  play(() => {
    var studio = spring_with_three_ads()
    studio.add_piece(:scene, Details { name: "Puzzle", is_wordless: true }, is_planned: true)
    studio.order(studio.mia, "Hook,Chase Puzzle Logo German", terms_of("Spring", ""))
    for marketer in [copy studio.mia, copy studio.max] {
      studio.order(marketer, "Chase Boss Logo German", terms_of("Launch", ""))
    }

    (id, before) = (studio.campaign("Spring").id, ad_rows(studio, "Spring"))
    asking = Server.swaps.merging_ads(id, studio.id("Hook"), studio.id("Chase"))
    expect studio.mia.send(asking) == 2
    expect studio.max.send(asking) fails e and e.kind is :not_found
    for wrong in [-2, 0, 1, 3, Int.max_value()] {
      expect studio.mia.send(swapping(studio, "Spring", "Hook", "Chase", wrong)) fails e
        and e.message == refusal
    }

    expect ad_rows(studio, "Spring") == before
    expect studio.mia.send(swapping(studio, "Spring", "Hook", "Chase", 2)) == 3
    expect ad_rows(studio, "Spring").size == before.size - 2
  })
}
