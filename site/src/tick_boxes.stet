// The boxes in which artists tick off a piece's videos.
import locale
import ../../src/languages { Language }
import ../../src/pieces { Piece }
import ../../src/readiness { Version, Video }

// `waiting` has the number of ads that lack each video.
pub view TickBoxes(
  piece: Piece,
  offered: List<Language>,
  waiting: Map<Video, Int>,
  may_make: Bool,
) {
  <div class="ticks" role="group" aria-label="Videos of {piece.details.name}">
    if piece.details.is_wordless {
      <TickBox piece={piece} version={:wordless} waiting={waiting} may_make={may_make}/>
    } else if offered.is_empty() {
      <a href="/languages">"There are no languages to tick yet."</a>
    } else {
      for language in offered {
        <TickBox
          piece={piece}
          version={:in_language(language.id)}
          language={language.name}
          waiting={waiting}
          may_make={may_make}
        />
      }
    }
  </div>
}

view TickBox(
  piece: Piece,
  version: Version,
  language: Str = "every language",
  waiting: Map<Video, Int>,
  may_make: Bool,
) {
  live video = Video { piece_id: piece.id, version }
  live tick = piece.ticks.first_where(it => it.version == version)

  // The box shows the value that's being saved until the server replies.
  live is_made = Server.pieces.set_made.pending_for(@video)?.is_made else (@tick is not none)

  live wanted = if @is_made { 0 } else { waiting.get(@video) else 0 }
  live credit = @tick.map(it => "Ticked by {it.artist}, {locale.moment_date(it.at)}")

  // The keyboard gets the tooltip from the box, or from the label if the box is disabled.
  <label
    class="tick"
    class.wordless={version is :wordless}
    class.made={@is_made}
    class.wanted={@wanted > 0}
    data-tip={@credit}
    tabindex={if @credit is not none and not may_make { 0 }}
  >
    <input
      type="checkbox"
      aria-label="{piece.details.name} in {language}"
      data-tip={if may_make { @credit } else { none }}
      checked={@is_made}
      disabled={not may_make}
      on.change={Server.pieces.set_made(@video, checked)}
    />
    <span>
      if version is :wordless { "Wordless: one video for every language" } else { {language} }
    </span>
    if @wanted > 0 { <b>{@wanted}<span class="sr-only">" waiting"</span></b> }
  </label>
}
