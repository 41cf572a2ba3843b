const by_ada = Stamp { user_id: "ada", at: Moment.epoch() }

fn ready_languages(progress: Progress) -> List<Text> {
  languages: List<Text> = ["en", "de", "ja"]
  languages.filter(language => progress.is_ready_in(language))
}

test "a piece that's wordless for a while goes back to the languages that were ticked" {
  var progress = Progress {}
  expect ready_languages(progress).is_empty()
  progress.set_made(:in_language("de"), true, by_ada)
  expect ready_languages(progress) == ["de"]
  progress.set_wordless(true, false, by_ada)
  expect ready_languages(progress) == ["en", "de", "ja"]
  progress.set_wordless(false, false, by_ada)
  expect ready_languages(progress) == ["de"]
}

test "a wordless piece that's only planned is ready nowhere until it's ticked" {
  var progress = Progress {}
  progress.set_made(:in_language("de"), true, by_ada)
  progress.set_wordless(true, true, by_ada)
  progress.set_wordless(true, false, by_ada)  // Saving its other details doesn't tick it.
  expect ready_languages(progress).is_empty()
  progress.set_made(:wordless, true, by_ada)
  expect ready_languages(progress) == ["en", "de", "ja"]
}

test "a second tick doesn't take the credit" {
  var progress = Progress {}
  progress.set_made(:in_language("de"), true, by_ada)
  progress.set_made(:in_language("de"), true, Stamp { ..by_ada, user_id: "art" })
  expect progress.made.get(:in_language("de")) == by_ada
}
