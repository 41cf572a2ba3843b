// What the server answers, in forms that are easy to compare.
import time
import server/scenarios { TestClient }
import ../ads
import ../campaigns { Sheet, Tally }
import ../orders { Terms }
import ./studio { Studio }

// Everyone's orders for this ad, oldest first.
pub fn listed_orders(studio: Studio, number: Int) -> List<(Text, Terms)> {
  studio.ada.send(Server.ads.sheet(number)).orders.map(order => (order.marketer, order.terms))
}

// Each has how many ads are assembled, ready and waiting, and then how many videos it lacks.
pub fn campaign_rows(person: TestClient, with_finished: Bool = false) -> List<Text> {
  person.send(Server.campaigns.list(false, with_finished)).map(it => {
    Tally { assembled, ready, waiting, videos, due } = it.tally
    "{it.owner}'s {it.title} {assembled}/{ready}/{waiting} lacks {videos} by {day_text(due)}"
  })
}

pub fn sheet_of(studio: Studio, title: Str) -> Sheet {
  campaign = studio.campaign(title)
  studio.ada.send(Server.campaigns.sheet(campaign.owner_id, campaign.id))
}

// The ads in this campaign, each with the date that it has for them.
pub fn ad_rows(studio: Studio, title: Str) -> List<Text> {
  campaign = studio.campaign(title)
  studio.ada.send(Server.campaigns.ads(campaign.owner_id, campaign.id)).map(ad => {
    parts = "{ad.opening.name} {ad.scene.name} {ad.closing.name} {ad.language}"
    "#{ad.number} {parts} {ad.stage.name} {day_text(ad.due)}"
  })
}

// Each has how many of the campaign's ads it would finish.
pub fn video_rows(studio: Studio, title: Str) -> List<Text> {
  sheet_of(studio, title).queue.jobs.map(job => "{job.title} {job.finishes} by {day_text(job.due)}")
}

pub fn day_text(due: time.Date?) -> Text { due.map(day => "{day}") else "none" }
