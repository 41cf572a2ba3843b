// What the claims in orders.stet mean, in terms of the saved rows. None of this runs.
part of orders

// What someone's order for an ad has to be, once they've asked for it on top of any that they had.
spec fn combined(had: Order?, asked: Order) -> Order {
  was = had else return asked
  Order {
    campaign: if was.campaign.is_blank() { asked.campaign } else { was.campaign },
    due: earliest([was.due, asked.due]),
    at: was.at,
  }
}

spec fn has_ordered(
  before: State,
  after: State,
  user_id: Str,
  recipe: Recipe,
  asked: Order,
) -> Bool {
  any number: Int {
    after.saved_ad(number)?.recipe == recipe
      and after.saved_order(number, user_id) == combined(before.saved_order(number, user_id), asked)
  }
}

spec fn is_due_by(db: State, recipe: Recipe, day: time.Date) -> Bool {
  any number: Int {
    db.saved_ad(number)?.recipe == recipe and db.first_due(number) is some(due) and due <= day
  }
}

// Each order is as it was, unless it's this user's for an ad that they chose.
spec fn orders_only(
  before: State,
  after: State,
  user_id: Str,
  choice: Choice,
  asked: Order,
) -> Bool {
  every number: Int {
    every owner: Text {
      after.saved_order(number, owner) == before.saved_order(number, owner)
        or after.saved_order(number, owner) == combined(before.saved_order(number, owner), asked)
          and owner == user_id
          and after.saved_ad(number) is some(ad)
          and choice.includes(ad.recipe)
    }
  }
}

spec fn keeps_every_ad(before: State, after: State) -> Bool {
  every number: Int {
    before.saved_ad(number) is none or after.saved_ad(number) == before.saved_ad(number)
  }
}

// Its parts are on the lists, each in its place, and none is retired.
spec fn is_on_offer(db: State, recipe: Recipe) -> Bool {
  offers(db, recipe.opening, :opening)
    and offers(db, recipe.scene, :scene)
    and offers(db, recipe.closing, :closing)
    and db.saved_language(recipe.language) is some(language)
    and not language.is_retired
}

spec fn offers(db: State, id: Str, kind: Kind) -> Bool {
  db.saved_piece(id) is some(piece) and piece.kind == kind and not piece.is_retired
}

spec fn all_are_on_offer(db: State, choice: Choice) -> Bool {
  every recipe: Recipe {
    if choice.includes(recipe) { is_on_offer(db, recipe) }
  }
}
