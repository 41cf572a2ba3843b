// What a marketer is shown before they order.
import fields
import server/backend { User }
import ./ads { marketers_of, Part, part_of }
import ./campaigns { unfinished_names }
import ./catalog { Catalog }
import ./languages { Language }
import ./orders { check_can_order, recipes_of }
import ./pieces { Piece }
import ./recipe { Choice, Recipe }
import ./standing { Stage, stage_of, Standing }
import ./state { as_marketer, State, Viewer }

// What can be ordered now, and the campaigns to suggest.
pub data Menu { pieces: List<Piece>, languages: List<Language>, campaigns: List<Text> }

export query menu(user: User, db: State) -> Menu {
  marketer = as_marketer(user)
  Menu {
    pieces: pieces.all_for(db, marketer).filter(piece => not piece.is_retired),
    languages: languages.all_for(db, marketer).filter(language => not language.is_retired),
    campaigns: unfinished_names(db, marketer),
  }
}

// An ad that a marketer is about to order. `marketers` are those who have ordered it already.
pub data Prospect {
  recipe: Recipe,
  opening: Part,
  scene: Part,
  closing: Part,
  language: Text,
  stage: Stage,
  marketers: Text,
}

pub Prospect is fields.Fields

export query preview(user: User, db: State, choice: Choice) -> List<Prospect> {
  marketer = as_marketer(user)
  catalog = Catalog(db, marketer)
  recipes_of(choice).map(recipe => prospect_of(db, marketer, catalog, recipe))
}

fn prospect_of(db: State, marketer: Viewer, catalog: Catalog, recipe: Recipe) -> Prospect {
  proved require catalog.is_of(db)

  check_can_order(db, marketer, recipe)
  lacks = catalog.lacks(recipe)
  existing =
    db.find_ad(marketer, recipe).map(((number, ad)) => Standing(db, marketer, catalog, number, ad))
  is_assembled = existing?.ad.assembly is not none
  Prospect {
    recipe,
    opening: part_of(catalog, lacks, recipe.opening),
    scene: part_of(catalog, lacks, recipe.scene),
    closing: part_of(catalog, lacks, recipe.closing),
    language: catalog.language_name(recipe.language),
    stage: stage_of(is_assembled, is_ordered: true, is_complete: lacks.is_empty()),
    marketers: existing.map(it => marketers_of(db, it)) else "",
  }
}
