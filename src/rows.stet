// The saved rows, and what they mean, for the claims of other modules. None of this runs, and it
// calls none of the code that it's used to judge.
part of state

pub spec fn State.saved_language(self, id: Str) -> Language? { @languages.row(id) }
pub spec fn State.saved_piece(self, id: Str) -> Piece? { @pieces.row(id) }
pub spec fn State.saved_ad(self, number: Int) -> Ad? { @ads.row(number) }

// Each ad once, with its number, oldest first.
pub spec fn State.saved_ads(self) -> List<(Int, Ad)> { @ads.entries() }

pub spec fn State.saved_order(self, number: Int, user_id: Str) -> Order? {
  @orders.row((number, user_id))
}

// It makes no difference how many people have ordered it.
pub spec fn State.is_wanted(self, number: Int) -> Bool {
  any user_id: Text { @saved_order(number, user_id) is not none }
}

// An ad with this recipe needs this video, which isn't made.
pub spec fn State.misses(self, recipe: Recipe, video: Video) -> Bool {
  [recipe.opening, recipe.scene, recipe.closing].has(video.piece_id)
    and @saved_piece(video.piece_id) is some(piece)
    and not piece.progress.made.has(video.version)
    and match video.version {
      :wordless => piece.progress.is_wordless
      :in_language(id) => not piece.progress.is_wordless and id == recipe.language
    }
}

pub spec fn State.misses_nothing(self, recipe: Recipe) -> Bool {
  every video: Video { not @misses(recipe, video) }
}
