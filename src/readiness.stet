// Which languages a piece is ready in.

// A piece with words needs a video for each language, and a wordless one needs just one.
pub type Version = wordless | in_language(Text)

// One thing for an artist to make, and to tick off.
pub data Video { piece_id: Text, version: Version }

// Who did something, and when.
pub data Stamp { user_id: Text, at: Moment }

// A piece keeps its languages' ticks while it's wordless, in case that was set by mistake.
pub data Progress {
  is_wordless: Bool = false,
  made: Map<Version, Stamp> = Map(),
  started: Map<Version, Stamp> = Map(),  // Who is working on what, so that no two make one video.
}

pub fn Progress.version_for(self, language_id: Str) -> Version {
  if @is_wordless { :wordless } else { :in_language(language_id) }
}

pub fn Progress.is_ready_in(self, language_id: Str) -> Bool {
  claim if @is_wordless { result == @made.has(:wordless) }
  claim if not @is_wordless { result == @made.has(:in_language(language_id)) }

  @made.has(@version_for(language_id))
}

// Ticking a version again keeps the name of whoever made it. Whoever had started on it is kept too,
// for `pieces.undo_tick`, until it's unticked and has to be made afresh.
pub fn Progress.set_made(edit self, version: Version, is_made: Bool, stamp: Stamp) {
  claim @made.has(version) == is_made and @is_wordless == old @is_wordless
  claim every other: Version {
    other == version or @made.has(other) == (old @made).has(other)
  }

  if is_made == @made.has(version) { return }
  if is_made {
    @made[version] = stamp
  } else {
    _ = @made.swap_remove(version)
    _ = @started.swap_remove(version)
  }
}

// A piece that becomes wordless is ready everywhere, unless its video is only planned.
pub fn Progress.set_wordless(edit self, is_wordless: Bool, is_planned: Bool, stamp: Stamp) {
  claim @is_wordless == is_wordless
  claim if is_wordless and not old @is_wordless { @made.has(:wordless) != is_planned }
  claim every id: Text {
    @made.has(:in_language(id)) == (old @made).has(:in_language(id))
  }

  if is_wordless == @is_wordless { return }
  @is_wordless = is_wordless
  @set_made(:wordless, is_wordless and not is_planned, stamp)
}
