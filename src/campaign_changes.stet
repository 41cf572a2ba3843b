// Moving, renaming and canceling a whole campaign, which only its owner can do. Someone who is no
// longer a marketer still can.
import calls { Seen }
import time
import server/backend { Now, User }
import ./orders { CampaignName, check_not_past }
import ./roles
import ./state { as_viewer, Campaign, CampaignKey, Order, State, Viewer }

// A campaign as a screen showed it. A list of its orders might not fit in a request.
pub data Edition { owner_id: Text, id: Text, revision: Int }

export mutation move(user: User, now: Now, edit db: State, seen: Seen<Edition>, due: time.Date?) {
  claim succeeds
    == (may_change(old db, user, seen.value)
      and (due is none or due is some(day) and day >= time.date(now - 12h)))
  claim if fails { identical(db, old db) }

  // Every order in it takes the date, and no other order changes.
  claim if succeeds {
    every number: Int {
      every campaign: CampaignKey {
        was = (old db).saved_order(number, campaign)
        db.saved_order(number, campaign)
          == if campaign == seen.value.key() { moved(was, due) } else { was }
      }
    }
  }

  claim db.differs_only_in_orders(old db)

  owner = as_viewer(user)
  key = check_may_change(db, owner, seen)
  check_not_past(due, now)
  numbers = db.ads_in(owner, key)
  for done, number in numbers {
    invariant every n: Int {
      every campaign: CampaignKey {
        was = (old db).saved_order(n, campaign)
        db.saved_order(n, campaign)
          == if campaign == key and numbers[..done].has(n) { moved(was, due) } else { was }
      }
    }

    db.set_due(owner, number, key.id, due)
  }
}

export mutation rename(user: User, edit db: State, seen: Seen<Edition>, name: CampaignName) {
  claim succeeds
    == (may_change(old db, user, seen.value) and every other: CampaignKey {
      other == seen.value.key() or not (old db).is_called(other, user.id, name)
    })

  claim if fails { identical(db, old db) }

  // Its orders get their name from it, so none of them has to change.
  claim if succeeds {
    db.saved_campaign(seen.value.key())?.name == Campaign.named(name).name
  }

  claim db.differs_only_in_campaign(old db, seen.value.key())

  owner = as_viewer(user)
  key = check_may_change(db, owner, seen)
  if db.find_campaign(owner, name) is some(other) and other != key {
    title = db.campaign_or_panic(owner, other).title()
    fail calls.invalid("You already have a campaign called {title}.", field: "name")
  }

  db.put_campaign(owner, key.id, Campaign {
    ..Campaign.named(name),
    revision: seen.value.revision + 1,
  })
}

// How many open ads would leave the lists if the caller canceled this campaign of theirs.
export query leaving_ads(user: User, db: State, id: Text) -> Int {
  owner = as_viewer(user)
  key = CampaignKey { owner: owner.id, id }
  db.check_campaign_is_shown(owner, key)
  db.ads_in(owner, key)
    .count(number => db.is_unassembled(owner, number) and db.orders_for(owner, number).size == 1)
}

// `leaving` is how many open ads they were told would leave the lists.
export mutation cancel(user: User, edit db: State, seen: Seen<Edition>, leaving: Int) {
  claim succeeds
    == (may_change(old db, user, seen.value) and db.open_count() == (old db).open_count() - leaving)

  // All of its orders are removed, and no other order changes.
  claim if may_change(old db, user, seen.value) {
    every number: Int {
      every campaign: CampaignKey {
        db.saved_order(number, campaign)
          == if campaign == seen.value.key() {
            none
          } else {
            (old db).saved_order(number, campaign)
          }
      }
    }
  }

  claim db.differs_only_in_orders(old db)

  owner = as_viewer(user)
  key = check_may_change(db, owner, seen)
  were_open = db.count_open(owner)
  numbers = db.ads_in(owner, key)
  for done, number in numbers {
    invariant every n: Int {
      every campaign: CampaignKey {
        db.saved_order(n, campaign)
          == if campaign == key and numbers[..done].has(n) {
            none
          } else {
            (old db).saved_order(n, campaign)
          }
      }
    }

    db.remove_order(owner, number, key.id)
  }

  if were_open - db.count_open(owner) != leaving {
    fail calls.invalid(
      "The number of ads that would leave has changed, so nothing was canceled. Try again."
    )
  }
}

pub fn check_may_change(db: State, viewer: Viewer, seen: Seen<Edition>) -> CampaignKey {
  key = CampaignKey { owner: seen.value.owner_id, id: seen.value.id }
  if key.owner != viewer.id {
    fail calls.forbidden("Only a campaign's owner can change it.")
  }

  seen.check_unchanged(
    Edition { ..seen.value, revision: db.campaign_or_refuse(viewer, key).revision },
    message: "This campaign has changed since it was shown, so nothing was saved. Try again.",
  )
  key
}

// It's the caller's own, and is as their screen showed it.
pub spec fn may_change(db: State, user: User, shown: Edition) -> Bool {
  roles.with_rank(user.role) != :newcomer
    and shown.owner_id == user.id
    and not db.is_set_aside(user.id)
    and db.saved_campaign(shown.key())?.revision == shown.revision
}

pub spec fn Edition.key(self) -> CampaignKey { CampaignKey { owner: @owner_id, id: @id } }

spec fn moved(order: Order?, due: time.Date?) -> Order? {
  if order is some(was) { Order { ..was, due } } else { none }
}
