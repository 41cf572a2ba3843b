// Swapping one piece for another in a campaign's open ads. What an ad is made of never changes, so
// the campaign's orders go to other ads. Only those who may order ads can do that.
import calls { Seen }
import server/backend { User }
import ../share/kinds { Kind }
import ./campaign_changes { check_may_change, Edition }
import ./capacity { check_studio_fits }
import ./recipe { Recipe }
import ./state { as_marketer, CampaignKey, Order, State, Viewer }

// A piece, as the form needs it. `is_in_use` says that one of the campaign's open ads has it.
pub data Candidate { key id: Text, kind: Kind, name: Text, is_in_use: Bool, is_retired: Bool }

// Every piece, for this campaign of the caller's.
export query candidates(user: User, db: State, campaign_id: Text) -> List<Candidate> {
  owner = as_marketer(user)
  key = CampaignKey { owner: owner.id, id: campaign_id }
  _ = db.campaign(owner, key)
  var in_use = Set<Text>()
  for number in open_ads_in(db, owner, key) {
    recipe = recipe_of(db, owner, number)
    for id in [recipe.opening, recipe.scene, recipe.closing] { in_use.add(id) }
  }

  db.all_pieces(owner).map((id, piece) => Candidate {
    id,
    kind: piece.kind,
    name: piece.name,
    is_in_use: in_use.has(id),
    is_retired: piece.is_retired,
  })
}

// Returns how many of the campaign's open ads had the old piece.
export mutation swap(
  user: User,
  edit db: State,
  seen: Seen<Edition>,
  old_id: Text,
  new_id: Text,
) -> Int {
  owner = as_marketer(user)
  key = check_may_change(db, owner, seen)
  old_piece = db.piece(owner, old_id)
  numbers = open_ads_in(db, owner, key).filter(it => recipe_of(db, owner, it).has_piece(old_id))
  if numbers.is_empty() {
    fail calls.invalid("None of this campaign's open ads has {old_piece.name}.")
  }

  check_can_replace(db, owner, old_id, new_id)
  original = copy db
  for number in numbers {
    recipe = recipe_of(db, owner, number).replacing(old_id, new_id)
    carry_over(edit db, owner, key.id, number, db.find_or_add_ad(owner, recipe))
  }

  // Other campaigns may keep the old ads open.
  check_studio_fits(original, db, owner, "This swap")
  numbers.size
}

fn open_ads_in(db: State, viewer: Viewer, key: CampaignKey) -> List<Int> {
  db.ads_in(viewer, key).filter(number => db.is_unassembled(viewer, number))
}

fn recipe_of(db: State, viewer: Viewer, number: Int) -> Recipe {
  db.ad(viewer, number).recipe catch _ { panic("an order's ad exists") }
}

// These name no field, since a list drops its message when the option that was chosen leaves it.
fn check_can_replace(db: State, viewer: Viewer, old_id: Str, new_id: Str) {
  (kind, piece) = (db.piece(viewer, old_id).kind, db.piece(viewer, new_id))
  if new_id == old_id {
    fail calls.invalid("{piece.name} can't be swapped for itself.")
  }

  if piece.kind != kind {
    fail calls.invalid("{piece.name} isn't one of the {kind.plural.lower_ascii()}.")
  }

  if piece.is_retired {
    fail calls.invalid("{piece.name} has been retired, so it can't be swapped in.")
  }
}

// Gives the campaign's order for one ad to another. If it has that ad already, the earlier date is
// kept, as when an ad is ordered again. But one that's assembled is done, and keeps its own.
fn carry_over(edit db: State, owner: Viewer, campaign_id: Str, source: Int, target: Int) {
  order = db.own_orders(owner, source).get(campaign_id) else panic("the campaign has this ad")
  db.remove_order(owner, source, campaign_id)
  if db.own_orders(owner, target).get(campaign_id) is some(saved) {
    if order.due is some(day) and db.is_unassembled(owner, target) {
      db.put_order(owner, target, campaign_id, Order { ..saved, due: min(saved.due else day, day) })
    }
  } else {
    db.put_order(owner, target, campaign_id, order)
  }
}
