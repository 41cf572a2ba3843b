// Swaps that make two of a campaign's ads one.
import test_tabs { BrowserTab, css }
import server/scenarios { wait }
import ./main { play }
import ./orders { terms_of }
import ./studio { open_wordless_studio, Studio }
import ./swaps { ad_rows, start_swap }

with scenarios

const warning =
  "1 ad will become one with an ad that Spring already has. Swapping back won't separate them."

const refusal = "The number of ads that would merge has changed, so nothing was swapped. Try again."

// The ads with Hook are #1 in English and #2 in German, and #3 has Chase in English.
fn spring_with_three_ads() -> Studio {
  studio = open_wordless_studio()
  studio.order(studio.mia, "Hook Boss Logo English,German", terms_of("Spring", "2030-05-01"))
  studio.order(studio.mia, "Chase Boss Logo English", terms_of("Spring", "2030-03-10"))
  studio
}

fn swap_hook_for_chase(studio: Studio) -> BrowserTab {
  tab = studio.open_campaign(studio.mia, "Spring")
  start_swap(tab, "Hook", "Chase")
  tab.click("Save")
  tab
}

test "a swap that merges ads asks first, and one that merges none doesn't" with test_tabs {
  play(() => {
    studio = spring_with_three_ads()
    before = ad_rows(studio, "Spring")
    tab = swap_hook_for_chase(studio)
    expect ad_rows(studio, "Spring") == before and tab.is_visible(warning)
    tab.click("No, keep")
    expect ad_rows(studio, "Spring") == before and tab.count(css(".toast")) == 0

    tab.click("Save")
    tab.click("Yes, swap")
    expect tab.is_visible("2 ads were swapped.") and tab.count(css("dialog")) == 0
    expect ad_rows(studio, "Spring") == [
      "#3 Chase Boss Logo English ready 2030-03-10",
      "#4 Chase Boss Logo German ready 2030-05-01",
    ]

    start_swap(tab, "Logo", "Badge")
    tab.click("Save")
    expect tab.count(css("dialog")) == 0
    expect ad_rows(studio, "Spring").count(it => it.contains("Badge")) == 2
  })
}

test "a swap is refused if fewer ads would merge than were confirmed" with test_tabs {
  play(() => {
    studio = spring_with_three_ads()
    tab = swap_hook_for_chase(studio)
    expect tab.is_visible(warning)
    studio.assemble(1, "")
    before = ad_rows(studio, "Spring")
    wait(each(0s, 15s))
    tab.click("Yes, swap")
    expect tab.is_visible(refusal) and ad_rows(studio, "Spring") == before
    tab.click("Save")
    expect tab.is_visible("1 ad was swapped.") and ad_rows(studio, "Spring").size == 3
  })
}

test "an ad that would become one with an assembled ad is counted" with test_tabs {
  play(() => {
    studio = spring_with_three_ads()
    studio.assemble(3, "")
    tab = swap_hook_for_chase(studio)
    expect tab.is_visible(warning)
    tab.click("Yes, swap")
    expect ad_rows(studio, "Spring").size == 2
  })
}
