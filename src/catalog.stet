// The pieces and languages as they are now, and what an ad lacks of them.
import ./readiness { Video }
import ./recipe { Recipe }
import ./state { Language, Piece, State, Viewer }

// Both are by id.
pub data Catalog { pieces: Map<Text, Piece>, languages: Map<Text, Language> }

pub fn Catalog.new(db: State, viewer: Viewer) -> Catalog {
  claim result.is_of(db)

  Catalog { pieces: db.all_pieces(viewer), languages: db.all_languages(viewer) }
}

pub spec fn Catalog.is_of(self, db: State) -> Bool {
  every id: Text {
    identical(@pieces.get(id), db.saved_piece(id)) and @languages.get(id) == db.saved_language(id)
  }
}

pub fn Catalog.piece(self, id: Str) -> read Piece {
  @pieces.get(id) else panic("an ad's pieces are never deleted")
}

pub fn Catalog.language_name(self, id: Str) -> Text {
  @languages.get(id)?.name else panic("a language is never deleted")
}

// It's none for a wordless piece.
pub fn Catalog.language_of(self, video: Video) -> Text? {
  if video.version is :in_language(id) { @language_name(id) } else { none }
}

pub fn Catalog.title_of(self, video: Video) -> Text {
  name = @piece(video.piece_id).name
  if @language_of(video) is some(language) { "{name} in {language}" } else { name }
}

// The videos that have to be made before this ad can be assembled, in the order that they play.
pub fn Catalog.lacks(self, recipe: Recipe) -> List<Video> {
  spec ids = [recipe.opening, recipe.scene, recipe.closing]
  claim result.is_empty() == ids.all(id => @piece(id).progress.is_ready_in(recipe.language))

  // Nobody is sent to make a video that exists, or that wouldn't help this ad.
  claim every video in result {
    ids.has(video.piece_id)
      and video.version == @piece(video.piece_id).progress.version_for(recipe.language)
      and not @piece(video.piece_id).progress.made.has(video.version)
  }

  // No piece that's missing goes unnamed.
  claim every id in ids {
    @piece(id).progress.is_ready_in(recipe.language) or result.any(video => video.piece_id == id)
  }

  // The ranking counts these, so none is listed twice.
  claim result.all_distinct(it => it)

  var lacking = List<Video>()
  if @missing(recipe.opening, recipe.language) is some(video) { lacking.push_unique(video) }
  if @missing(recipe.scene, recipe.language) is some(video) { lacking.push_unique(video) }
  if @missing(recipe.closing, recipe.language) is some(video) { lacking.push_unique(video) }
  lacking
}

fn Catalog.missing(self, piece_id: Str, language_id: Str) -> Video? {
  progress = @piece(piece_id).progress
  if progress.is_ready_in(language_id) { return none }
  Video { piece_id, version: progress.version_for(language_id) }
}
