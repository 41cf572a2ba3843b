// The rules that every change has to follow, whichever mutation makes it. If one is broken, nothing
// is saved. Mutations check first, so that they can say what's wrong.
part of state

pub State is saved_state.Stored {
  keeps_members = true
  keeps_jobs = true
  staff_role = Role.admin.rank()  // Only an admin may call an export that takes `Staff`.

  fn rules(before: State, after: State, edit tx: saved_state.Tx) {
    // A new table won't compile until it's listed here.
    State { names, languages, pieces, ads, orders } = after
    role = roles.with_rank(tx.role)

    only_own_name = names.all_changes(before.names, (member_id, _, _) => member_id == tx.user_id)
    tx.guard_rule("only an admin can set someone else's name", only_own_name or role is :admin)

    artists_keep_languages = languages.all_changes(before.languages, (_, _, language) => {
      role.may(:make) and language is not none
    })

    tx.guard_rule("only artists change a language, and none is deleted", artists_keep_languages)

    artists_keep_pieces = pieces.all_changes(before.pieces, (_, old_piece, piece) => {
      role.may(:make)
        and piece is not none
        and (old_piece is none or old_piece?.kind == piece?.kind)
    })

    tx.guard_rule(
      "only artists change a piece, and none is deleted or changes its kind",
      artists_keep_pieces,
    )

    ads_stay = ads.all_changes(before.ads, (_, old_ad, ad) => {
      old_ad is none or old_ad?.recipe == ad?.recipe
    })

    tx.guard_rule("an ad is never removed, and what it's made of never changes", ads_stay)

    artists_assemble = ads.all_changes(before.ads, (_, old_ad, ad) => {
      old_ad?.assembly == ad?.assembly or role.may(:make)
    })

    tx.guard_rule("only artists say whether an ad is assembled", artists_assemble)

    assembled_once = ads.all_changes(before.ads, (_, old_ad, new_ad) => {
      ad = new_ad else return true
      assembly = ad.assembly else return true
      if old_ad?.assembly is some(earlier) {
        earlier.stamp == assembly.stamp
      } else {
        after.has_videos_for(ad.recipe)
      }
    })

    tx.guard_rule("an ad is assembled once, when it lacks nothing", assembled_once)

    only_own_orders = orders.all_changes(before.orders, (id, _, _) => id.1 == tx.user_id)
    tx.guard_rule("nobody can place, change or cancel someone else's order", only_own_orders)

    marketers_order = orders.all_changes(before.orders, (_, old_order, _) => {
      old_order is not none or role.may(:order)
    })

    tx.guard_rule("only marketers place orders", marketers_order)
  }

  // Nothing that these refer to is ever removed, so only the rows that refer need testing.
  fn invariants(before: State, after: State, edit checks: saved_state.Checks) {
    State { ads, orders, .. } = after
    has_its_parts = ads.all_new_values(before.ads, ad => ad.recipe, it => after.has_parts_of(it))
    checks.guard_rule("an ad has one piece of each kind, and a language", has_its_parts)

    ad_exists = orders.all_changes(before.orders, (id, _, order) => order is none or ads.has(id.0))
    checks.guard_rule("an order's ad exists", ad_exists)
  }
}

fn State.has_parts_of(self, recipe: Recipe) -> Bool {
  @pieces.get(recipe.opening)?.kind == :opening
    and @pieces.get(recipe.scene)?.kind == :scene
    and @pieces.get(recipe.closing)?.kind == :closing
    and @languages.has(recipe.language)
}

fn State.has_videos_for(self, recipe: Recipe) -> Bool {
  @is_ready(recipe.opening, recipe.language)
    and @is_ready(recipe.scene, recipe.language)
    and @is_ready(recipe.closing, recipe.language)
}

fn State.is_ready(self, piece_id: Str, language_id: Str) -> Bool {
  @pieces.get(piece_id) is some(piece) and piece.progress.is_ready_in(language_id)
}
