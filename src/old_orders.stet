// Orders that were saved when a campaign was only a label on each. Keep this for as long as a
// backup may have any.
part of state

data OrderV1 { campaign: CampaignName, due: time.Date?, at: Moment }

pub OrderV1 is store.Row

// An upgrade sees one row at a time, so labels that are alike have to give one id by themselves.
pub Orders is store.Row {
  version = 2

  fn upgrade(take old: OrderV1) -> Orders {
    var by_campaign = Map<Text, Order>()
    id = codec.hex(sha256.sha256(naming.campaign_key(old.campaign))[..16])
    by_campaign[id] = Order { due: old.due, at: old.at }
    Orders { by_campaign, old_label: old.campaign }
  }
}

// The server does this before it answers anyone.
pub fn add_campaigns_of_old_orders() {
  database.change(rules.no_caller(), (db, _) => db.add_missing_campaigns())
}

// Each is spelled as its earliest order was.
fn State.add_missing_campaigns(edit self) {
  var first_labels = Map<CampaignKey, (Moment, CampaignName)>()
  for row in @orders.all() {
    orders = row.value()
    for id, order in orders.by_campaign {
      campaign = CampaignKey { owner: row.key().1, id }
      if @campaigns.has(campaign) { continue }
      if first_labels.get(campaign) is some((at, _)) and at <= order.at { continue }
      first_labels[campaign] = (order.at, orders.old_label)
    }
  }

  for campaign, (_, label) in first_labels { @campaigns.insert(campaign, Campaign.named(label)) }
}
