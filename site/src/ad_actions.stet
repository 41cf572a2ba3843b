// What can be done with the ads that are selected in the table, or with all that it lists.
import browser
import calls
import csv
import router
import widgets/dialog
import widgets/toasts
import ../../src/ads { Ad }
import ../../src/assembly
import ../../src/campaigns { Summary }
import ../../src/orders { OwnOrders }
import ./ad_orders { confirm_canceling }

// Each button acts only on the selected ads that it fits, and says how many those are. On a
// campaign's screen, only its owner can cancel, and only its orders go.
pub view SelectionBar(selected: List<Ad>, campaign: Summary?, may_make: Bool, on.done) {
  live ready = selected.filter(ad => ad.stage is :ready).map(ad => ad.number)
  live mine = selected
    .filter(ad => not ad.own_orders.is_empty())
    .map(ad => OwnOrders { number: ad.number, orders: ad.own_orders })
  live decision = calls.deciding_on(@mine)

  // Asks first, and returns false if the person says no.
  fn cancel() -> Bool {
    count = if campaign is none { @mine.sum(own => own.orders.size) } else { @mine.size }
    counted = count.with_noun("order", "orders")
    detail = if campaign is some(it) {
      "That's only in {it.title}. Your other campaigns' orders stay, and so do other people's."
    } else {
      ads = @mine.size.with_noun("ad", "ads")
      "That's all of yours for {ads}, in every campaign. Other people's orders stay."
    }

    is_the_last =
      campaign?.tally is some(tally) and count == tally.assembled + tally.ready + tally.waiting
    if not await confirm_canceling("Cancel {counted} of yours?", detail) { return false }
    await Server.orders.cancel(@decision.seen, campaign?.id)
    toasts.show("Canceled {counted}.")
    if is_the_last { router.replace("/campaigns") }
    true
  }

  <div class="card row selection-bar">
    <strong>"{selected.size.with_noun("ad", "ads")} selected"</strong>
    if may_make and not @ready.is_empty() {
      <button class="primary" on.click={if await mark_assembled(copy @ready) { await on.done() }}>
        "Mark {@ready.size} as assembled"
      </button>
    }
    if not @mine.is_empty() and campaign?.is_mine != false {
      <button on.click={if await cancel() { await on.done() }}>
        "Cancel {@mine.size} of mine"
      </button>
    }
    <button class="ghost" on.click={on.done()}>"Clear"</button>
  </div>
}

// Asks first, and returns false if the person says no.
fn mark_assembled(numbers: List<Int>) -> Bool {
  counted = numbers.size.with_noun("ad", "ads")
  if not await dialog.confirm("Mark {counted} as assembled?", accept: "Yes, mark") { return false }
  await Server.assembly.mark(numbers)
  toasts.show("Marked {counted} as assembled.", kind: :success)
  true
}

pub fn spreadsheet(listed: [Ad], with_videos: Bool) -> File {
  var sheet = csv.Writer.for_people(',')
  var headings: List<Text> = [
    "Ad", "Status", "Opening", "Gameplay scene", "Closing card", "Language", "Lacks", "Ordered by",
    "Campaigns", "Due",
  ]
  if with_videos { headings.push("Video") }
  sheet.write_row(headings)

  for ad in listed {
    lacks =
      [ad.opening, ad.scene, ad.closing].filter(part => part.is_missing).map(part => part.name)
    var cells: List<Text> = [
      "{ad.number}",
      ad.stage.name,
      ad.opening.name,
      ad.scene.name,
      ad.closing.name,
      ad.language,
      lacks.join(", "),
      ad.marketers,
      ad.campaigns,
      ad.due.map(day => "{day}") else "",
    ]
    if with_videos { cells.push(ad.location else "") }
    sheet.write_row(cells)
  }

  // Excel needs the mark at the start to read names that aren't ASCII.
  File(["\u{feff}{sheet.take_text()}"], "ads.csv")
}
