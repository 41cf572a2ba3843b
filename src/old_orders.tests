// test/old_campaigns.py starts the built server on data from before there were campaigns.

fn State.add_old_order(edit self, number: Int, owner: Str, label: CampaignName, at_ms: Int) {
  old_order = OrderV1 { campaign: label, due: none, at: Moment.epoch() + Duration.from_ms(at_ms) }
  @orders.put((number, owner), Orders.upgrade(old_order))
}

test "old orders fall into campaigns by their labels, each spelled as its earliest order was" {
  var db = State {}
  db.add_old_order(1, "mia", "spring ", 20)
  db.add_old_order(2, "mia", " Spring", 10)
  db.add_old_order(3, "mia", "SPR\u{200b}ING", 10)
  db.add_old_order(4, "mia", " ", 0)
  db.add_old_order(5, "mia", "", 5)
  db.add_old_order(1, "max", "spring", 30)
  for _ in 0..each(1, 2) { db.add_missing_campaigns() }

  found = db.campaigns.all().to_list().map(((key, campaign)) => {
    "{key.owner} '{campaign.name}' {db.orders.count_by(it => it.campaign, key)}"
  })

  expect found.sorted() == ["max 'spring' 1", "mia '' 2", "mia 'Spring' 3"]
}
