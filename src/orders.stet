// Marketers' orders. Each is one person's request for one ad, which others may have ordered too.
import calls { Edit, Seen }
import fields
import time
import server/backend { Now, User }
import ../share/kinds { Kind }
import ../share/limits { max_ads_at_once }
import ./ads { marketers_of, Part, part_of }
import ./catalog { Catalog }
import ./languages { Language }
import ./pieces { Piece }
import ./recipe { Choice, Recipe }
import ./standing { Stage, stage_of, Standing }
import ./state { as_marketer, as_viewer, Campaign, Order, State, Viewer }

// What can be ordered now.
pub data Menu { pieces: List<Piece>, languages: List<Language> }

export query menu(user: User, db: State) -> Menu {
  marketer = as_marketer(user)
  Menu {
    pieces: pieces.all_for(db, marketer).filter(piece => not piece.is_retired),
    languages: languages.all_for(db, marketer).filter(language => not language.is_retired),
  }
}

// An ad that a marketer is about to order. `marketers` are those who have ordered it already.
pub data Prospect {
  position: Int,
  opening: Part,
  scene: Part,
  closing: Part,
  language: Text,
  stage: Stage,
  marketers: Text,
}

pub Prospect is fields.Fields

export query preview(user: User, db: State, choice: Choice) -> List<Prospect> {
  marketer = as_marketer(user)
  catalog = Catalog(db, marketer)
  var prospects = List<Prospect>()
  for position, recipe in recipes_of(choice) {
    check_can_order(db, marketer, recipe)
    lacks = catalog.lacks(recipe)
    existing = db.find_ad(marketer, recipe)
      .map(((number, ad)) => Standing(db, marketer, catalog, number, ad))
    prospects.push(Prospect {
      position,
      opening: part_of(catalog, lacks, recipe.opening),
      scene: part_of(catalog, lacks, recipe.scene),
      closing: part_of(catalog, lacks, recipe.closing),
      language: catalog.language_name(recipe.language),
      stage: stage_of(
        existing?.ad.assembly is not none,
        is_ordered: true,
        is_complete: lacks.is_empty(),
      ),
      marketers: existing.map(it => marketers_of(db, it)) else "",
    })
  }

  prospects
}

pub data Terms { campaign: Campaign = "", due: time.Date? = none }

pub fn Terms.of_order(order: Order) -> Terms { Terms { campaign: order.campaign, due: order.due } }

// The caller's order for the ad that has this number.
pub data OwnOrder { number: Int, terms: Terms }

// `repeated` counts the ads that this marketer had ordered already. Those orders are left alone.
pub data Receipt { placed: Int = 0, repeated: Int = 0 }

export mutation place(
  user: User,
  now: Now,
  edit db: State,
  choice: Choice,
  terms: Terms,
) -> Receipt {
  marketer = as_marketer(user)
  recipes = recipes_of(choice)
  if recipes.is_empty() {
    fail calls.invalid("Choose an opening, a gameplay scene, a closing card and a language.")
  }

  check_not_past(terms.due, now)
  var receipt = Receipt {}
  for recipe in recipes {
    check_can_order(db, marketer, recipe)
    number = db.find_or_add_ad(recipe)
    if db.own_order(marketer, number) is none {
      db.put_order(marketer, number, Order { campaign: terms.campaign, due: terms.due, at: now })
      receipt.placed += 1
    } else {
      receipt.repeated += 1
    }
  }

  receipt
}

// Someone who is no longer a marketer can still change and cancel what they ordered.
export mutation change(
  user: User,
  now: Now,
  edit db: State,
  number: Int,
  terms: Edit<Terms>,
) -> Terms {
  viewer = as_viewer(user)
  saved = db.own_order(viewer, number) else fail calls.not_found("You have no order for that ad.")
  Terms { campaign, due } = terms.over(Terms.of_order(saved))
  if due != saved.due { check_not_past(due, now) }
  db.put_order(viewer, number, Order { ..saved, campaign, due })
  Terms { campaign, due }
}

// An order that's already gone is skipped.
export mutation cancel(user: User, edit db: State, seen: Seen<List<OwnOrder>>) {
  viewer = as_viewer(user)
  seen.check_unchanged(seen.value.map(shown => {
    saved = db.own_order(viewer, shown.number) else return copy shown
    OwnOrder { number: shown.number, terms: Terms.of_order(saved) }
  }))

  for shown in seen.value { db.remove_order(viewer, shown.number) }
}

fn recipes_of(choice: Choice) -> List<Recipe> {
  choice.recipes(max_ads_at_once) else fail calls.invalid(
    "That's more than {max_ads_at_once} ads. Order them in smaller batches."
  )
}

fn check_can_order(db: State, marketer: Viewer, recipe: Recipe) {
  check_piece(db, marketer, recipe.opening, :opening)
  check_piece(db, marketer, recipe.scene, :scene)
  check_piece(db, marketer, recipe.closing, :closing)
  language = db.language(marketer, recipe.language)
  if language.is_retired { fail has_been_retired(language.name) }
}

fn check_piece(db: State, marketer: Viewer, id: Str, kind: Kind) {
  piece = db.piece(marketer, id)
  if piece.kind != kind {
    fail calls.invalid("{piece.name} isn't one of the {kind.plural.lower_ascii()}.")
  }

  if piece.is_retired { fail has_been_retired(piece.name) }
}

fn has_been_retired(name: Str) -> calls.CallError {
  calls.invalid("{name} has been retired, so it can't be ordered.")
}

// The server doesn't know the marketer's time zone, so a day has passed once it has everywhere.
fn check_not_past(due: time.Date?, now: Moment) {
  if due is some(day) and day < time.date(now - 12h) {
    fail calls.invalid("That day has already passed.", field: "due")
  }
}
