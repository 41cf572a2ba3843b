// What the claims in orders.stet mean, in terms of the saved rows. None of this runs.
part of orders

spec fn has_ordered(db: State, user_id: Str, recipe: Recipe) -> Bool {
  any number: Int {
    db.saved_ad(number)?.recipe == recipe and db.saved_order(number, user_id) is not none
  }
}

spec fn is_due_by(db: State, recipe: Recipe, day: time.Date) -> Bool {
  any number: Int {
    db.saved_ad(number)?.recipe == recipe and db.first_due(number) is some(due) and due <= day
  }
}

// Each order is as it was, unless it's a new one of this user's for an ad that they chose.
spec fn adds_only(before: State, after: State, user_id: Str, choice: Choice, order: Order) -> Bool {
  every number: Int {
    every owner: Text {
      after.saved_order(number, owner) == before.saved_order(number, owner)
        or before.saved_order(number, owner) is none
          and after.saved_order(number, owner) == order
          and owner == user_id
          and after.saved_ad(number) is some(ad)
          and choice.includes(ad.recipe)
    }
  }
}

spec fn keeps_every_ad(before: State, after: State) -> Bool {
  every number: Int {
    before.saved_ad(number) is none or after.saved_ad(number) == before.saved_ad(number)
  }
}

// Its parts are on the lists, each in its place, and none is retired.
spec fn is_on_offer(db: State, recipe: Recipe) -> Bool {
  offers(db, recipe.opening, :opening)
    and offers(db, recipe.scene, :scene)
    and offers(db, recipe.closing, :closing)
    and db.saved_language(recipe.language) is some(language)
    and not language.is_retired
}

spec fn offers(db: State, id: Str, kind: Kind) -> Bool {
  db.saved_piece(id) is some(piece) and piece.kind == kind and not piece.is_retired
}

spec fn all_are_on_offer(db: State, choice: Choice) -> Bool {
  every recipe: Recipe {
    if choice.includes(recipe) { is_on_offer(db, recipe) }
  }
}
