// Calls for a test to send. Each is made from what's shown now, so one that's kept and sent later
// comes from an old screen.
import calls { Edit, ExportCall, Seen }
import time
import server/scenarios { TestClient }
import ../ads
import ../campaign_changes { Edition }
import ../orders { CampaignName, OwnOrders, Terms }
import ../swaps
import ./answers { sheet_of }
import ./studio { Studio }

// ## Orders

// A day of "" is none, here and below.
pub fn due_on(day: Str) -> Terms { Terms { due: time.Date.parse(day) } }

pub fn terms_of(campaign: CampaignName, day: Str) -> Terms { Terms { ..due_on(day), campaign } }

// Changes this person's order for this ad in the campaign that `was` names.
pub fn changing(person: TestClient, number: Int, was: Terms, now: Terms) -> ExportCall<Terms> {
  order = person.send(Server.ads.sheet(number)).orders
    .first_where(it => it.is_mine and it.terms.campaign == was.campaign)
  Server.orders.change(
    number,
    order?.campaign_id else panic("there's no such order"),
    Edit.of(was, now),
  )
}

// Cancels this person's orders for these ads: in one campaign, or with none, in all of theirs.
pub fn canceling_orders(
  person: TestClient,
  numbers: [Int],
  campaign_id: Text? = none,
) -> ExportCall<()> {
  shown = numbers.map(number => OwnOrders {
    number,
    orders: person.send(Server.ads.sheet(number)).ad.own_orders,
  })

  Server.orders.cancel(Seen.of(shown), campaign_id)
}

// ## Whole campaigns

pub fn seen_now(studio: Studio, title: Str) -> Seen<Edition> {
  Seen.of(sheet_of(studio, title).edition)
}

pub fn moving(studio: Studio, title: Str, day: Str) -> ExportCall<()> {
  Server.campaign_changes.move(seen_now(studio, title), time.Date.parse(day))
}

pub fn renaming(studio: Studio, title: Str, name: CampaignName) -> ExportCall<()> {
  Server.campaign_changes.rename(seen_now(studio, title), name)
}

// `leaving` is how many open ads its owner agrees will leave the lists.
pub fn canceling_campaign(studio: Studio, title: Str, leaving: Int) -> ExportCall<()> {
  Server.campaign_changes.cancel(seen_now(studio, title), leaving)
}

pub fn swapping(
  studio: Studio,
  title: Str,
  old_name: Str,
  new_name: Str,
  merging: Int = 0,
) -> ExportCall<Int> {
  Server.swaps.swap(seen_now(studio, title), studio.id(old_name), studio.id(new_name), merging)
}
