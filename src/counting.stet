// Counting ads and orders, for the limits and for the numbers that people confirm.
part of state

// How many open ads the studio has. This goes by the orders, so canceled ads cost it nothing.
pub fn State.count_open(self, viewer: Viewer) -> Size {
  claim result == @open_count()

  var open = Set<Int>()
  for row in @orders.all() {
    invariant every number in open { @is_open(number) }
    invariant every number: Int {
      every campaign: CampaignKey {
        if @counted_order(number, campaign) is not none {
          _rest.rows_left().has((number, campaign.owner)) or open.has(number) == @is_open(number)
        }
      }
    }

    (number, owner) = row.key()
    if @set_aside.has(owner) or not @is_unassembled(viewer, number) { continue }
    proof has_order_if_counted(self, number, owner)
    if row.read(it => it.by_campaign.size) > 0 { open.add(number) }
  }

  proof counts_ads(self, open.keys(), number => @is_open(number))
  open.size
}

// How many orders the viewer has for open ads.
pub fn State.count_open_orders(self, viewer: Viewer) -> Size {
  claim result == @open_order_count(viewer.id)

  var open = Set<(Int, Text)>()
  for row in @orders.all() {
    invariant every number: Int {
      every id: Text {
        open.has((number, id))
          == (not _rest.rows_left().has((number, viewer.id))
            and @is_open_order(number, viewer.id, id))
      }
    }

    (number, owner) = row.key()
    if owner != viewer.id or not @is_unassembled(viewer, number) { continue }
    spec earlier = open
    mine = row.value().by_campaign
    for id, _ in mine {
      invariant every pair: (Int, Text) {
        open.has(pair)
          == (earlier.has(pair) or pair.0 == number and mine.has(pair.1) and not _rest.has(pair.1))
      }

      open.add((number, id))
    }
  }

  proof same_size(open.keys(), @open_orders_among(@saved_ads(), viewer.id))
  open.size
}

// How many ads the campaign has, open or assembled.
pub fn State.count_ads_in(self, viewer: Viewer, key: CampaignKey) -> Size {
  proved require not @is_set_aside(key.owner)
  claim result == @ad_count(key)

  numbers = @ads_in(viewer, key)
  proof same_size(numbers.map(number => (number, key.owner)), @order_keys_in(key))
  numbers.size
}
