// What a campaign's owner can do to the whole of it.
import calls
import router
import time
import widgets/dialog
import widgets/toasts
import ../../src/campaign_changes
import ../../src/campaigns { Sheet, Summary }
import ../../src/orders { CampaignName }
import ./ad_orders { confirm_canceling }
import ./layout { Field }

pub view CampaignActions(sheet: Sheet) {
  live campaign = sheet.summary
  live decision = calls.deciding_on(sheet.edition)
  var is_moving = false
  var is_renaming = false

  fn cancel() {
    title = copy @campaign.title
    leaving = await Server.campaign_changes.leaving_ads(@campaign.id)
    ads = leaving.with_noun("open ad", "open ads")
    detail =
      "All its orders are removed, and {ads} will leave the lists. Assembled ads stay assembled."
    if not await confirm_canceling("Cancel {title}?", detail) { return }
    await Server.campaign_changes.cancel(@decision.seen, leaving)
    toasts.show("Canceled {title}.")
    router.replace("/campaigns")
  }

  <div class="row">
    <button on.click={@is_moving = true}>"Move"</button>
    <button on.click={@is_renaming = true}>"Rename"</button>
    <button on.click={await cancel()}>"Cancel campaign"</button>
  </div>
  if @is_moving {
    <MoveDialog
      campaign={@campaign}
      on.move={await Server.campaign_changes.move(@decision.seen, value)}
      on.close={@is_moving = false}
    />
  }
  if @is_renaming {
    <RenameDialog
      campaign={@campaign}
      on.rename={await Server.campaign_changes.rename(@decision.seen, value)}
      on.close={@is_renaming = false}
    />
  }
}

view MoveDialog(campaign: Summary, on.move: time.Date?, on.close) {
  fn move(due: time.Date?) { await on.move(due) }

  <dialog.Dialog aria-label="Move the campaign" on.close={on.close()}>
    // allow(unchecked-edit): It's refused if the campaign has changed since it was shown.
    <form
      on.submit={
        await move(form)
        on.close()
      }
    >
      <h2>"Move {campaign.title}"</h2>
      <p>"Every order in it takes this date. Leave it blank for none."</p>
      <Field label="New date" name="due" type="date" value={campaign.tally.due} autofocus/>
      <Buttons on.close={on.close()}/>
    </form>
  </dialog.Dialog>
}

view RenameDialog(campaign: Summary, on.rename: CampaignName, on.close) {
  fn rename(name: CampaignName) { await on.rename(name) }

  <dialog.Dialog aria-label="Rename the campaign" on.close={on.close()}>
    // allow(unchecked-edit): It's refused if the campaign has changed since it was shown.
    <form
      on.submit={
        await rename(form)
        on.close()
      }
    >
      <h2>"Rename {campaign.title}"</h2>
      <Field label="New name" name="name" value={campaign.title} autocomplete="off" autofocus/>
      <Buttons on.close={on.close()}/>
    </form>
  </dialog.Dialog>
}

view Buttons(on.close) {
  <footer>
    <button type="button" on.click={on.close()}>"Close"</button>
    <button class="primary">"Save"</button>
  </footer>
}
