// The languages that ads can be ordered in, and how many pieces are ready in each.
import editing { Draft }
import icons { Icon }
import widgets/menus
import ../../src/account
import ../../src/languages { Language }
import ./layout { Shell }

view LanguagesScreen() at "/languages" in Shell {
  live me = await Server.account.me()
  live all = await Server.languages.list()

  <title>"Languages"</title>
  <header>
    <hgroup><h1>"Languages"</h1><p>"Ads can be ordered in any of these."</p></hgroup>
    if @me.may_make { <NewLanguageForm/> }
  </header>
  if @all.is_empty() { <p class="empty">"There are no languages yet."</p> }
  <ul class="list">
    for language in @all.sorted_by(it => it.is_retired) {
      <LanguageRow language={language} may_make={@me.may_make}/>
    }
  </ul>
}

view NewLanguageForm() {
  <form
    class="row"
    on.submit={
      _ = await Server.languages.add(form)
      form.reset()
    }
  >
    <div><input name="name" aria-label="New language" placeholder="New language" required/></div>
    <button class="primary">"Add"</button>
  </form>
}

view LanguageRow(language: Language, may_make: Bool) {
  var is_renaming = false

  <li tabindex="-1">
    if @is_renaming {
      <RenameForm language={language} on.close={@is_renaming = false}/>
    } else {
      <div>
        <strong>{language.name}</strong>
        if language.is_retired { " " <span class="badge">"Retired"</span> }
        <small>
          "{language.ready_pieces} of {language.pieces.with_noun("piece", "pieces")} ready"
        </small>
      </div>
      <progress
        value={language.ready_pieces}
        max={max(language.pieces, 1)}
        aria-hidden="true"
      ></progress>
      if may_make {
        <menus.Menu class="ghost icon" aria-label="More for {language.name}">
          view label() { <Icon name={icons.ellipsis}/> }
          <menus.MenuItem on.click={@is_renaming = true}>"Rename"</menus.MenuItem>
          <menus.MenuItem
            on.click={await Server.languages.set_retired(language.id, not language.is_retired)}
          >
            if language.is_retired { "Bring back" } else { "Retire from new orders" }
          </menus.MenuItem>
        </menus.Menu>
      }
    }
  </li>
}

view RenameForm(language: Language, on.close) {
  var draft = Draft.of(language.name)

  <form
    class="row"
    edits={edit @draft}
    key={language.id}
    on.submit={
      await Server.languages.rename(language.id, form)
      on.close()
    }
  >
    <div><input aria-label="Name" value={edit @draft} required autofocus/></div>
    <button>"Save"</button>
    <button type="button" class="ghost" on.click={on.close()}>"Cancel"</button>
  </form>
}
