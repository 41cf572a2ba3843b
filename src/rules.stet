// The rules that every change has to follow, whichever mutation makes it. If one is broken, nothing
// is saved. Mutations check first, so that they can say what's wrong.
part of state

pub State is saved_state.Stored {
  keeps_members = true
  keeps_jobs = true
  staff_role = Role.admin.rank()  // Only an admin may call an export that takes `Staff`.

  // A change to a campaign's orders gives it a new revision, and it goes with the last of them.
  fn add_to_change(before: State, edit after: State, edit _tx: saved_state.Tx) {
    // So what a mutation claims of the orders and their campaigns' names is what's saved.
    claim identical(after.orders, (old after).orders)
    claim after.open_count() == (old after).open_count()
    claim every key: CampaignKey {
      if after.saved_campaign(key) is some(now) {
        (old after).saved_campaign(key)?.name == now.name
      }
    }

    for key in campaigns_with_changed_orders(before, after) {
      if after.orders.count_by(it => it.campaign, key) == 0 {
        after.campaigns.remove(key)
      } else if after.campaigns.get(key) is some(campaign) {
        after.campaigns.put(key, Campaign { ..campaign, revision: campaign.revision + 1 })
      }
    }
  }

  // Each `proved require` in this file has `stet prove` show that no mutation can break the rule
  // above it.
  fn rules(before: State, after: State, edit tx: saved_state.Tx) {
    // A new table won't compile until it's listed here.
    State {
      names: _,
      senders: _,
      languages: _,
      pieces: _,
      ads: _,
      campaigns: _,
      orders: _,
      set_aside: _,
    } = after

    rules_for_people(before, after, edit tx)
    rules_for_orders(before, after, edit tx)
    rules_for_campaigns(before, after, edit tx)
    rules_for_setting_aside(before, after, edit tx)
    rules_for_artists_work(before, after, edit tx)

    // These are about all the rows (validity.stet). No mutation needs a guard to keep them.
    if not tx.skips_proof {
      proved require if before.has_no_twin_ads() { after.has_no_twin_ads() }
      proved require if before.has_no_twin_languages() { after.has_no_twin_languages() }
      proved require if before.has_no_twin_pieces() { after.has_no_twin_pieces() }
      proved require if before.has_whole_ads() { after.has_whole_ads() }

      // A guard for these would count every open ad again.
      proved require keeps_studio_limit(before, after)
      proved require if before.has_an_ad_for_each_order() {
        every user_id: Text { keeps_own_limit(before, after, user_id) }
      }
    }
  }

  // Nothing that these refer to is ever removed, so only new rows need testing.
  fn invariants(before: State, after: State, edit checks: saved_state.Checks) {
    State { ads, orders, .. } = after
    has_its_parts = ads.all_new_values(before.ads, ad => ad.recipe, it => after.has_parts_of(it))
    kept_recipes =
      checks.keeps_rule("an ad has one piece of each kind, and a language", has_its_parts)
    proved require kept_recipes

    ad_exists = orders.all_changes(
      before.orders,
      (id, old_order, _) => old_order is not none or ads.has(id.0),
    )
    kept_ads = checks.keeps_rule("an order's ad exists", ad_exists)
    proved require kept_ads

    // `rules` proves that no mutation trips these three. They're for the rows that a release starts
    // with, which another may have saved.
    is_only_ad = ads.all_new_values(
      before.ads,
      ad => ad.recipe,
      recipe => ads.count_by(it => it.recipe, recipe) == 1,
    )
    checks.guard_rule("identical ads are one ad", is_only_ad)
    checks.guard_rule("no two languages have one name", language_names_differ(before, after))
    checks.guard_rule("no two pieces of one kind have one name", piece_names_differ(before, after))
  }
}

// ## People

fn rules_for_people(before: State, after: State, edit tx: saved_state.Tx) {
  role = roles.with_rank(tx.role)
  only_own_name =
    after.names.all_changes(before.names, (member_id, _, _) => member_id == tx.user_id)
  tx.guard_rule("only an admin can set someone else's name", only_own_name or role is :admin)

  // Only an admin's change can disable someone or give them a role.
  senders_are_right = if role is :admin {
    after.has_admins_as_senders(tx.members)
  } else {
    after.senders.all_changes(before.senders, (_, _, _) => false)
  }

  tx.guard_rule("an invitation lasts only while its sender is an admin", senders_are_right)
}

fn State.has_admins_as_senders(self, accounts: members.Members) -> Bool {
  @senders.all().to_list().all(((guest_id, sender_id)) => {
    if accounts.get(guest_id)?.invited == false { return true }
    accounts.get(sender_id) is some(it) and it.role == Role.admin.rank() and not it.disabled
  })
}

// ## Orders and campaigns

fn rules_for_orders(before: State, after: State, edit tx: saved_state.Tx) {
  role = roles.with_rank(tx.role)
  only_own_orders = after.orders.all_changes(before.orders, (id, _, _) => id.1 == tx.user_id)
  kept_own_orders =
    tx.keeps_rule("nobody can place, change or cancel someone else's order", only_own_orders)
  proved require kept_own_orders

  kept_ordering =
    tx.keeps_rule("only marketers place orders", role.may(:order) or adds_no_order(before, after))
  proved require kept_ordering
}

// An order may go from one of its owner's campaigns to another.
fn adds_no_order(before: State, after: State) -> Bool {
  after.orders.all_changes(before.orders, (_, was, now) => {
    (now?.by_campaign.size else 0) <= (was?.by_campaign.size else 0)
  })
}

fn rules_for_campaigns(before: State, after: State, edit tx: saved_state.Tx) {
  only_own_names = after.campaigns.all_changes(
    before.campaigns,
    (key, was, now) => key.owner == tx.user_id
      or was is none
      or now is none
      or was?.name == now?.name,
  )
  kept_own_names = tx.keeps_rule("nobody can rename someone else's campaign", only_own_names)
  proved require kept_own_names

  // This can't be an invariant, since old orders only get their campaigns once a release has
  // started.
  tx.guard_rule("a campaign is saved just while it has an order", keeps_campaigns(before, after))
}

fn campaigns_with_changed_orders(before: State, after: State) -> Set<CampaignKey> {
  var changed = Set<CampaignKey>()
  _ = after.orders.all_changes(before.orders, ((_, owner), old_row, new_row) => {
    (was, now) = (old_row?.by_campaign else Map(), new_row?.by_campaign else Map())
    for id, order in was {
      if now.get(id) != order { changed.add(CampaignKey { owner, id }) }
    }

    for id, _ in now {
      if not was.has(id) { changed.add(CampaignKey { owner, id }) }
    }

    true
  })

  changed
}

fn keeps_campaigns(before: State, after: State) -> Bool {
  after.campaigns.all_changes(before.campaigns, (key, _, _) => after.is_saved_if_used(key))
    and campaigns_with_changed_orders(before, after)
      .into_list()
      .all(key => after.is_saved_if_used(key))
}

fn State.is_saved_if_used(self, key: CampaignKey) -> Bool {
  @campaigns.has(key) == (@orders.count_by(it => it.campaign, key) > 0)
}

fn rules_for_setting_aside(before: State, after: State, edit tx: saved_state.Tx) {
  kept_setting_aside = tx.keeps_rule(
    "only an admin sets orders aside or brings them back, and that changes no order",
    after.set_aside.all_changes(before.set_aside, (_, _, _) => false)
      or tx.role >= Role.admin.rank()
        and after.orders.all_changes(before.orders, (_, _, _) => false),
  )
  proved require kept_setting_aside

  only_disabled = after.set_aside.all_changes(
    before.set_aside,
    (id, _, row) => row is none or tx.members.get(id)?.disabled == true,
  )
  kept_leavers = tx.keeps_rule("only a disabled account's orders are set aside", only_disabled)
  proved require kept_leavers
}

// ## The artists' work

fn rules_for_artists_work(before: State, after: State, edit tx: saved_state.Tx) {
  role = roles.with_rank(tx.role)
  kept_making = tx.keeps_rule(
    "only artists change the lists, the ticks and what's assembled",
    role.may(:make) or leaves_artists_work(before, after),
  )
  proved require kept_making

  kept_parts = tx.keeps_rule("no ad loses a part, or gets another", keeps_ads_whole(before, after))
  proved require kept_parts

  kept_assembly =
    tx.keeps_rule("an ad is assembled once, when it lacks nothing", assembles_once(before, after))
  proved require kept_assembly
}

fn leaves_artists_work(before: State, after: State) -> Bool {
  after.languages.all_changes(before.languages, (_, _, _) => false)
    and after.pieces.all_changes(before.pieces, (_, _, _) => false)
    and after.ads.all_changes(before.ads, (_, old_ad, ad) => old_ad?.assembly == ad?.assembly)
}

// No language, piece or ad is removed. A piece keeps its kind, and an ad its recipe.
fn keeps_ads_whole(before: State, after: State) -> Bool {
  after.languages.all_changes(before.languages, (_, _, language) => language is not none)
    and after.pieces.all_changes(
      before.pieces,
      (_, old_piece, piece) => old_piece is none or old_piece?.kind == piece?.kind,
    )
    and after.ads.all_changes(
      before.ads,
      (_, old_ad, ad) => old_ad is none or old_ad?.recipe == ad?.recipe,
    )
}

// An ad that's assembled can be reopened, but nobody else's work can take its place in one step.
fn assembles_once(before: State, after: State) -> Bool {
  after.ads.all_changes(before.ads, (_, old_ad, new_ad) => {
    ad = new_ad else return true
    assembly = ad.assembly else return true
    earlier = old_ad?.assembly else return after.has_videos_for(ad.recipe)
    earlier.stamp == assembly.stamp
  })
}

fn State.has_videos_for(self, recipe: Recipe) -> Bool {
  @is_ready(recipe.opening, recipe.language)
    and @is_ready(recipe.scene, recipe.language)
    and @is_ready(recipe.closing, recipe.language)
}

fn State.is_ready(self, piece_id: Str, language_id: Str) -> Bool {
  @pieces.get(piece_id) is some(piece) and piece.progress.is_ready_in(language_id)
}

// ## All the rows

// A change that raises the studio's count of open ads leaves it within the limit, unless it's by
// reopening one. So a studio that's over it can still do anything else, such as swap one for
// another.
pub spec fn keeps_studio_limit(before: State, after: State) -> Bool {
  after.fits_studio_limit(before) or every number: Int {
    if after.is_open(number) {
      before.is_open(number) or before.saved_ad(number)?.assembly is not none
    }
  }
}

// The same goes for a change that raises this person's count of orders for open ads.
pub spec fn keeps_own_limit(before: State, after: State, user_id: Str) -> Bool {
  after.open_order_count(user_id) <= max(10_000, before.open_order_count(user_id))
    or every number: Int {
      after.open_orders_for(number, user_id) <= before.open_orders_for(number, user_id)
        or before.saved_ad(number)?.assembly is not none
    }
}

// These two only walk their table if a name has been given or changed. They ask less than
// naming.key_of does, so that the server still starts if two saved names only look alike.
fn language_names_differ(before: State, after: State) -> Bool {
  if after.languages.all_new_values(before.languages, it => it.name, _ => false) { return true }
  name_keys = after.languages.all().values().map(it => unicode.name_key(it.name))
  Set.of(name_keys).size == name_keys.size
}

fn piece_names_differ(before: State, after: State) -> Bool {
  if after.pieces.all_new_values(before.pieces, it => it.name, _ => false) { return true }
  name_keys = after.pieces.all().values().map(it => (it.kind, unicode.name_key(it.name)))
  Set.of(name_keys).size == name_keys.size
}

pub fn State.has_parts_of(self, recipe: Recipe) -> Bool {
  @pieces.get(recipe.opening)?.kind == :opening
    and @pieces.get(recipe.scene)?.kind == :scene
    and @pieces.get(recipe.closing)?.kind == :closing
    and @languages.has(recipe.language)
}
