// What an ad is made of.

// Each field is an id. Two ads are identical if their recipes are equal.
pub data Recipe { opening: Text, scene: Text, closing: Text, language: Text }

pub Recipe is Ordered

pub fn Recipe.has_piece(self, id: Str) -> Bool { @opening == id or @scene == id or @closing == id }

pub fn Recipe.replacing(self, old_id: Str, new_id: Str) -> Recipe {
  Recipe {
    opening: if @opening == old_id { new_id } else { @opening },
    scene: if @scene == old_id { new_id } else { @scene },
    closing: if @closing == old_id { new_id } else { @closing },
    language: @language,
  }
}

// What a marketer ticks on the order form. It stands for every ad that has one from each list.
pub data Choice {
  openings: List<Text> = [],
  scenes: List<Text> = [],
  closings: List<Text> = [],
  languages: List<Text> = [],
}

pub spec fn Choice.includes(self, recipe: Recipe) -> Bool {
  @openings.has(recipe.opening)
    and @scenes.has(recipe.scene)
    and @closings.has(recipe.closing)
    and @languages.has(recipe.language)
}

// If no id is repeated, this is how many ads it stands for.
pub spec fn Choice.size(self) -> Int {
  @openings.size * @scenes.size * (@closings.size * @languages.size)
}

// Every combination, once each. It's none if there would be more than `limit`.
pub fn Choice.recipes(self, limit: Size) -> List<Recipe>? {
  claim if result is some(all) {
    every recipe: Recipe { all.has(recipe) == @includes(recipe) }
  }

  claim if result is some(all) { all.all_distinct(it => it) and all.size <= limit }
  claim if @size() <= limit { result is not none }

  if @openings.is_empty() or @scenes.is_empty() or @closings.is_empty() or @languages.is_empty() {
    return some([])
  }

  starts = try pairs(@openings, @scenes, limit)
  ends = try pairs(@closings, @languages, limit)
  wholes = try pairs(starts, ends, limit)
  prove every r: Recipe {
    wholes.has(((r.opening, r.scene), (r.closing, r.language))) == @includes(r)
  }

  wholes.map((((opening, scene), (closing, language))) => Recipe {
    opening,
    scene,
    closing,
    language,
  })
}

// Every pair of an item from each list, once each. It's none if there would be more than `limit`.
fn pairs<A: Copy + Key, B: Copy + Key>(xs: [A], ys: [B], limit: Size) -> List<(A, B)>? {
  claim if xs.size * ys.size <= limit { result is not none }
  claim if result is some(all) {
    all.size <= min(limit, xs.size * ys.size) and all.all_distinct(it => it)
  }

  claim if result is some(all) {
    every pair: (A, B) { all.has(pair) == (xs.has(pair.0) and ys.has(pair.1)) }
  }

  (lefts, rights) = (Set.of(xs).into_list(), Set.of(ys).into_list())
  if lefts.size * rights.size > limit { return none }
  var all = List<(A, B)>()
  for i, x in lefts {
    invariant all.size == i * rights.size and all.all_distinct(it => it)
    invariant every pair: (A, B) {
      all.has(pair) == (lefts[..i].has(pair.0) and rights.has(pair.1))
    }

    for j, y in rights {
      invariant all.size == i * rights.size + j and all.all_distinct(it => it)
      invariant every pair: (A, B) {
        all.has(pair)
          == (lefts[..i].has(pair.0) and rights.has(pair.1)
            or pair.0 == x and rights[..j].has(pair.1))
      }

      all.push((x, y))
    }
  }

  all
}

pub fn Choice.of_one(recipe: Recipe) -> Choice {
  Recipe { opening, scene, closing, language } = recipe
  Choice { openings: [opening], scenes: [scene], closings: [closing], languages: [language] }
}
