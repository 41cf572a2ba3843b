// What the claims in ads.stet mean, in terms of the saved rows. None of this runs.
part of ads

spec fn listed_numbers(db: State, user_id: Str, shelf: Shelf, only_mine: Bool) -> [Int] {
  db.saved_ads()
    .filter(((number, ad)) => is_listed(db, user_id, shelf, only_mine, number, ad))
    .map(it => it.0)
}

spec fn is_listed(
  db: State,
  user_id: Str,
  shelf: Shelf,
  only_mine: Bool,
  number: Int,
  ad: state.Ad,
) -> Bool {
  stage = saved_stage(db, number, ad, none)
  is_on_shelf = match shelf {
    :open => stage is :ready or stage is :waiting
    :ready => stage is :ready
    :waiting => stage is :waiting
    :assembled => stage is :assembled
  }

  is_on_shelf and (not only_mine or db.is_wanted_by(number, user_id))
}

// It shows the saved ad's stage, and names each of its pieces and says whether that's missing.
pub spec fn Ad.is_of(self, db: State) -> Bool {
  db.saved_ad(@number) is some(saved)
    and @stage == saved_stage(db, @number, saved, none)
    and @due == db.first_due(@number)
    and @opening.is_of(db, saved.recipe, saved.recipe.opening)
    and @scene.is_of(db, saved.recipe, saved.recipe.scene)
    and @closing.is_of(db, saved.recipe, saved.recipe.closing)
    and db.saved_language(saved.recipe.language)?.name == @language
}

// The page sends `own_orders` back to cancel them, so they have to be all of theirs for this ad.
pub spec fn Ad.has_orders_of(self, db: State, user_id: Str) -> Bool {
  every own: OwnOrder {
    @own_orders.has(own)
      == (db.counted_order(@number, CampaignKey { owner: user_id, id: own.campaign_id })
          is some(order)
        and (order.due, order.since) == (own.due, own.since))
  }
}

// An ad's own screen agrees with its row, and its button orders that ad and no other.
spec fn Sheet.is_of(self, db: State) -> Bool {
  @shots.size == 3
    and @shots[0].shows(@ad.opening)
    and @shots[1].shows(@ad.scene)
    and @shots[2].shows(@ad.closing)
    and (@assembled is not none) == (@ad.stage is :assembled)
    and (@assembled?.number else @ad.number) == @ad.number
    and every recipe: Recipe {
      @choice.includes(recipe) == (db.saved_ad(@ad.number)?.recipe == recipe)
    }
}

spec fn Shot.shows(self, part: Part) -> Bool {
  @name == part.name and @is_missing == part.is_missing
}

spec fn Part.is_of(self, db: State, recipe: Recipe, piece_id: Str) -> Bool {
  db.saved_piece(piece_id)?.name == @name
    and @is_missing == any video: Video { video.piece_id == piece_id and db.misses(recipe, video) }
}

proof fn lists_its_ads(db: State, viewer: Viewer, all: [Outline], shelf: Shelf, only_mine: Bool) {
  require all == db.saved_ads().map(row => saved_outline(db, viewer.id, row, none))
  claim all.filter(it => shelf.lists(it, only_mine)).map(it => it.number)
    == listed_numbers(db, viewer.id, shelf, only_mine)

  filters_agree(
    db.saved_ads(),
    row => saved_outline(db, viewer.id, row, none),
    ((number, ad)) => is_listed(db, viewer.id, shelf, only_mine, number, ad),
    it => shelf.lists(it, only_mine),
  )
}
