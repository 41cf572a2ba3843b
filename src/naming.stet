// When two names on a list count as one.
import calls
import unicode

pub const no_campaign = "No campaign"

// Names that have the same key can't be told apart on a screen, other than by their case. A browser
// shows any run of spaces as one, and pasted text often brings characters that don't show at all.
pub fn key_of(name: Str) -> Text {
  var visible = ""
  for c in unicode.name_key(name).chars {
    if not is_invisible(c) { visible.push_char(c) }
  }

  unicode.words(visible).join(" ")
}

// Orders that have no campaign are listed under `no_campaign`, so no other campaign can be called
// so.
pub fn campaign_key(name: Str) -> Text {
  key = key_of(name)
  if key == no_campaign.lower_ascii() { "" } else { key }
}

pub fn check_can_be_seen(name: Str) {
  if key_of(name).is_empty() {
    fail calls.invalid("Enter a name that can be seen.", field: "name")
  }
}

fn is_invisible(c: Char) -> Bool {
  unicode.is_default_ignorable(c) or unicode.category(c) is :control and not c.is_space()
}
