// What a campaign's owner can do to the whole of it.
import calls
import router
import time
import widgets/dialog
import widgets/toasts
import ../../src/campaign_changes
import ../../src/campaigns { Sheet }
import ../../src/orders { CampaignName }
import ./ad_orders { confirm_canceling }
import ./layout { Field }

type Question = date | name

pub view CampaignActions(sheet: Sheet) {
  live campaign = sheet.summary
  live decision = calls.deciding_on(sheet.edition)
  var asking: Question? = none

  fn move(due: time.Date?) { await Server.campaign_changes.move(@decision.seen, due) }
  fn rename(name: CampaignName) { await Server.campaign_changes.rename(@decision.seen, name) }

  fn cancel() {
    title = copy @campaign.title
    leaving = await Server.campaign_changes.leaving_ads(@campaign.id)
    ads = leaving.with_noun("open ad", "open ads")
    detail =
      "All its orders are removed, and {ads} will leave the lists. Assembled ads stay assembled."
    if not await confirm_canceling("Cancel {title}?", detail) { return }
    await Server.campaign_changes.cancel(@decision.seen, leaving)
    toasts.show("Canceled {title}.")
    router.replace("/campaigns")
  }

  <div class="row">
    <button on.click={@asking = :date}>"Move"</button>
    <button on.click={@asking = :name}>"Rename"</button>
    <button on.click={await cancel()}>"Cancel campaign"</button>
  </div>
  if @asking is some(question) {
    heading = if question is :date { "Move {@campaign.title}" } else { "Rename {@campaign.title}" }
    <dialog.Dialog aria-label={heading} on.close={@asking = none}>
      if question is :date {
        <form
          on.submit={
            await move(form)
            @asking = none
          }
        >
          <h2>{heading}</h2>
          <p>"Every order in it takes this date. Leave it blank for none."</p>
          <Field label="New date" name="due" type="date" value={@campaign.tally.due} autofocus/>
          <Buttons on.close={@asking = none}/>
        </form>
      } else {
        <form
          on.submit={
            await rename(form)
            @asking = none
          }
        >
          <h2>{heading}</h2>
          <Field label="New name" name="name" value={@campaign.title} autocomplete="off" autofocus/>
          <Buttons on.close={@asking = none}/>
        </form>
      }
    </dialog.Dialog>
  }
}

view Buttons(on.close) {
  <footer>
    <button type="button" on.click={on.close()}>"Close"</button>
    <button class="primary">"Save"</button>
  </footer>
}
