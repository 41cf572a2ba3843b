const words: List<Text> = ["boss", "fight", "cafe", "caf\u{e9}", "2", "\u{6226}\u{3044}"]
const spaces: List<Text> = [" ", "  ", "\t", "\n", "\u{a0}", "\u{3000}", " \u{200b} "]
const invisibles: List<Text> = ["", "\u{200b}", "\u{ad}", "\u{200e}", "\u{feff}", "\u{0}"]

// One word of a name, and one of the ways to type it and the gap after it.
data Typed { word: u8, space: u8, invisible: u8, is_upper: Bool, is_decomposed: Bool }

fn pick(choices: [Text], n: u8) -> Text { copy choices[Int(n) % choices.size] }

test "a name's key is its words, however they're typed" (parts: List<Typed>) {
  var name = ""
  for part in parts {
    var word = pick(words, part.word)
    if part.is_upper { word = unicode.upper(word) }
    if part.is_decomposed { word = unicode.nfd(word) }
    invisible = pick(invisibles, part.invisible)
    name.add("{invisible}{word}{invisible}{pick(spaces, part.space)}")
  }

  expect key_of(name) == parts.map(part => pick(words, part.word)).join(" ")
}

// A campaign is looked up by what was typed, and saved under the trimmed name.
test "trimming a campaign's name keeps its key" (name: Text) {
  padded = "{each(spaces)}{name}{each(invisibles)} "
  expect campaign_key(unicode.trim(padded)) == campaign_key(padded)
}
