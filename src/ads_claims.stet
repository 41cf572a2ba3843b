// What the claims in ads.stet mean, in terms of the saved rows. None of this runs.
part of ads

spec fn listed_numbers(db: State, user_id: Str, shelf: Shelf, only_mine: Bool) -> [Int] {
  db.saved_ads()
    .filter(((number, ad)) => is_listed(db, user_id, shelf, only_mine, number, ad))
    .map(it => it.0)
}

spec fn is_listed(
  db: State,
  user_id: Str,
  shelf: Shelf,
  only_mine: Bool,
  number: Int,
  ad: state.Ad,
) -> Bool {
  stage = saved_stage(db, number, ad)
  is_on_shelf = match shelf {
    :open => stage is :ready or stage is :waiting
    :ready => stage is :ready
    :waiting => stage is :waiting
    :assembled => stage is :assembled
  }

  is_on_shelf and (not only_mine or db.saved_order(number, user_id) is not none)
}

// It shows the saved ad's stage, and names each of its pieces and says whether that's missing.
spec fn Ad.is_of(self, db: State) -> Bool {
  db.saved_ad(@number) is some(saved)
    and @stage == saved_stage(db, @number, saved)
    and @due == db.first_due(@number)
    and @opening.is_of(db, saved.recipe, saved.recipe.opening)
    and @scene.is_of(db, saved.recipe, saved.recipe.scene)
    and @closing.is_of(db, saved.recipe, saved.recipe.closing)
    and db.saved_language(saved.recipe.language)?.name == @language
}

spec fn Part.is_of(self, db: State, recipe: Recipe, piece_id: Str) -> Bool {
  db.saved_piece(piece_id)?.name == @name
    and @is_missing == any video: Video { video.piece_id == piece_id and db.misses(recipe, video) }
}

proof fn lists_its_ads(db: State, viewer: Viewer, all: [Outline], shelf: Shelf, only_mine: Bool) {
  require all == db.saved_ads().map(row => saved_outline(db, viewer.id, row))
  claim all.filter(it => shelf.lists(it, only_mine)).map(it => it.number)
    == listed_numbers(db, viewer.id, shelf, only_mine)

  filters_agree(
    db.saved_ads(),
    row => saved_outline(db, viewer.id, row),
    ((number, ad)) => is_listed(db, viewer.id, shelf, only_mine, number, ad),
    it => shelf.lists(it, only_mine),
  )
}
