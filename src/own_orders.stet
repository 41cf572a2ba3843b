// The only code that changes an order. It takes the orders' owner from the Viewer, so it can't
// reach anyone else's.
part of state

// By their campaigns' ids.
pub fn State.own_orders(self, viewer: Viewer, number: Int) -> Map<Text, Order> {
  @orders.get((number, viewer.id))?.by_campaign else Map()
}

// An order is `repeated` if the campaign had the ad already, and its date stays.
pub type Outcome = added | repeated | brought_forward

// Gives the campaign an order for this ad. If it has one already, that keeps the earlier date.
pub fn State.add_order(
  edit self,
  viewer: Viewer,
  number: Int,
  campaign_id: Str,
  due: time.Date?,
  at: Moment,
) -> Outcome {
  var by_campaign = @own_orders(viewer, number)
  if by_campaign.get(campaign_id) is some(saved) {
    if not due_dates.is_earlier(due, saved.due) { return :repeated }
    @set_due(viewer, number, campaign_id, due)
    return :brought_forward
  }

  since = @campaign_or_panic(viewer, CampaignKey { owner: viewer.id, id: campaign_id }).revision
  by_campaign[campaign_id] = Order { due, at, since }
  @orders.put((number, viewer.id), Orders { by_campaign })
  :added
}

// The date may be later than the one that it replaces.
pub fn State.set_due(edit self, viewer: Viewer, number: Int, campaign_id: Str, due: time.Date?) {
  var by_campaign = @own_orders(viewer, number)
  saved = by_campaign.get(campaign_id) else panic("the campaign has this ad")
  if saved.due == due { return }
  by_campaign[campaign_id] = Order { ..saved, due }
  @orders.put((number, viewer.id), Orders { by_campaign })
}

pub fn State.remove_order(edit self, viewer: Viewer, number: Int, campaign_id: Str) {
  var by_campaign = @own_orders(viewer, number)
  if by_campaign.swap_remove(campaign_id) is none { return }
  if by_campaign.size == 0 {
    @remove_orders(viewer, number)
  } else {
    @orders.put((number, viewer.id), Orders { by_campaign })
  }
}

// From all of their campaigns.
pub fn State.remove_orders(edit self, viewer: Viewer, number: Int) {
  @orders.remove((number, viewer.id))
}
