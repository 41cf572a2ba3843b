// What can be done with the ads that are selected in the table, or with all that it lists.
import browser
import calls
import csv
import widgets/dialog
import widgets/toasts
import ../../src/ads { Ad }
import ../../src/assembly
import ../../src/orders { OwnOrders }
import ./ad_orders { confirm_canceling }

// Each button acts only on the selected ads that it fits, and says how many those are.
pub view SelectionBar(selected: List<Ad>, may_make: Bool, on.done) {
  live ready = selected.filter(ad => ad.stage is :ready).map(ad => ad.number)
  live mine = selected
    .filter(ad => not ad.own_orders.is_empty())
    .map(ad => OwnOrders { number: ad.number, orders: ad.own_orders })
  live decision = calls.deciding_on(@mine)

  <div class="card row selection-bar">
    <strong>"{selected.size.with_noun("ad", "ads")} selected"</strong>
    if may_make and not @ready.is_empty() {
      <button class="primary" on.click={if await mark_assembled(copy @ready) { await on.done() }}>
        "Mark {@ready.size} as assembled"
      </button>
    }
    if not @mine.is_empty() {
      <button
        on.click={
          counted = @mine.sum(own => own.orders.size).with_noun("order", "orders")
          ads = @mine.size.with_noun("ad", "ads")
          detail = "That's all of yours for {ads}, in every campaign. Other people's orders stay."
          if await confirm_canceling("Cancel {counted} of yours?", detail) {
            await Server.orders.cancel(@decision.seen, none)
            toasts.show("Canceled {counted}.")
            await on.done()
          }
        }
      >
        "Cancel {@mine.size} of mine"
      </button>
    }
    <button class="ghost" on.click={on.done()}>"Clear"</button>
  </div>
}

// Asks first, and returns false if the person says no.
fn mark_assembled(numbers: List<Int>) -> Bool {
  counted = numbers.size.with_noun("ad", "ads")
  if not await dialog.confirm("Mark {counted} as assembled?", accept: "Yes, mark") { return false }
  await Server.assembly.mark(numbers)
  toasts.show("Marked {counted} as assembled.", kind: :success)
  true
}

pub fn spreadsheet(listed: [Ad]) -> File {
  var sheet = csv.Writer.for_people(',')
  sheet.write_row([
    "Ad", "Status", "Opening", "Gameplay scene", "Closing card", "Language", "Lacks", "Ordered by",
    "Campaigns", "Due",
  ])

  for ad in listed {
    lacks =
      [ad.opening, ad.scene, ad.closing].filter(part => part.is_missing).map(part => part.name)
    sheet.write_row([
      "{ad.number}",
      ad.stage.name,
      ad.opening.name,
      ad.scene.name,
      ad.closing.name,
      ad.language,
      lacks.join(", "),
      ad.marketers,
      ad.campaigns,
      ad.due.map(day => "{day}") else "",
    ])
  }

  // Excel needs the mark at the start to read names that aren't ASCII.
  File(["\u{feff}{sheet.take_text()}"], "ads.csv")
}
