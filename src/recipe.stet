// What an ad is made of.

// Each field is an id. Two ads are identical if their recipes are equal.
pub data Recipe { opening: Text, scene: Text, closing: Text, language: Text }

pub Recipe is Ordered

// What a marketer ticks on the order form. It stands for every ad that has one from each list.
pub data Choice {
  openings: List<Text> = [],
  scenes: List<Text> = [],
  closings: List<Text> = [],
  languages: List<Text> = [],
}

// Every combination, once each. It's none if there would be more than `limit`.
pub fn Choice.recipes(self, limit: Size) -> List<Recipe>? {
  lists = [Set.of(@openings), Set.of(@scenes), Set.of(@closings), Set.of(@languages)]
  if lists.any(ids => ids.size == 0) { return some([]) }

  var recipes = List<Recipe>()
  for opening in lists[0] {
    for scene in lists[1] {
      for closing in lists[2] {
        for language in lists[3] {
          if recipes.size == limit { return none }
          recipes.push(Recipe { opening, scene, closing, language })
        }
      }
    }
  }

  recipes
}

pub fn Choice.of_one(recipe: Recipe) -> Choice {
  Recipe { opening, scene, closing, language } = recipe
  Choice { openings: [opening], scenes: [scene], closings: [closing], languages: [language] }
}
