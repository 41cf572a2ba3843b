fn ids(count: Int) -> List<Text> { List.filled_by(count, i => "{i}") }

test "a choice stands for each combination once, even if an id is repeated" {
  choice = Choice {
    openings: ["a", "b", "a"],
    scenes: ["s"],
    closings: ["c"],
    languages: ["en", "de"],
  }

  recipes = choice.recipes(4) else panic("there are only four")
  expect recipes.map(it => "{it.opening}{it.scene}{it.closing} {it.language}")
    == ["asc en", "asc de", "bsc en", "bsc de"]
  expect choice.recipes(3) is none
}

test "a huge choice is answered at once" {
  huge = Choice { openings: ids(5_000), scenes: ids(5_000), closings: ids(5_000) }
  expect huge.recipes(100)?.size == 0
  expect Choice { ..huge, languages: ids(5_000) }.recipes(100) is none
}
