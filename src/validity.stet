// What's true of all the rows, at all times. rules.stet proves that every mutation keeps it true.
// None of this runs, and none of it goes by an index.
part of state

pub proof fn new_state_is_valid() {
  spec empty = State {}
  claim empty.has_no_twin_ads() and empty.has_no_twin_languages() and empty.has_no_twin_pieces()
  claim empty.has_whole_ads()
}

// Identical ads are one ad.
pub spec fn State.has_no_twin_ads(self) -> Bool {
  every number: Int {
    every other: Int {
      if @ads.row(number) is some(a) and @ads.row(other) is some(b) and a.recipe == b.recipe {
        number == other
      }
    }
  }
}

pub spec fn State.has_no_twin_languages(self) -> Bool {
  every id: Text {
    every other: Text {
      if @languages.row(id) is some(a) and @languages.row(other) is some(b) {
        id == other or names_differ(a.name, b.name)
      }
    }
  }
}

pub spec fn State.has_no_twin_pieces(self) -> Bool {
  every id: Text {
    every other: Text {
      if @pieces.row(id) is some(a) and @pieces.row(other) is some(b) and a.kind == b.kind {
        id == other or names_differ(a.name, b.name)
      }
    }
  }
}

// In a way that can be seen, and by more than their case. The conditions only let a proof call
// ordinary code.
spec fn names_differ(a: Str, b: Str) -> Bool {
  if max(a.size, b.size) <= Size.max_items() {
    if naming.key_of(a) returns key_a {
      if naming.key_of(b) returns key_b { key_a != key_b }
    }
  }
}

// Every ad has one piece of each kind and a language, all from the lists.
pub spec fn State.has_whole_ads(self) -> Bool {
  every number: Int {
    if @ads.row(number) is some(ad) { @is_whole(ad.recipe) }
  }
}

spec fn State.is_whole(self, recipe: Recipe) -> Bool {
  @pieces.row(recipe.opening)?.kind == :opening
    and @pieces.row(recipe.scene)?.kind == :scene
    and @pieces.row(recipe.closing)?.kind == :closing
    and @languages.row(recipe.language) is not none
}

// This is the invariant "an order's ad exists", said of all the rows.
pub spec fn State.has_an_ad_for_each_order(self) -> Bool {
  every number: Int {
    every user_id: Text {
      @orders.row((number, user_id)) is none or @ads.row(number) is not none
    }
  }
}
