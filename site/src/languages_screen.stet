// The languages that ads can be ordered in.
import ../../src/account
import ../../src/languages
import ./layout { Shell }

view LanguagesScreen() at "/languages" in Shell {
  live me = await Server.account.me()
  live all = await Server.languages.list()

  <title>"Languages"</title>
  <header>
    <hgroup><h1>"Languages"</h1><p>"Ads can be ordered in any of these."</p></hgroup>
  </header>
  if @me.may_make { <NewLanguageForm/> }
  if @all.is_empty() { <p class="empty">"There are no languages yet."</p> }
  <ul class="list short-form">
    for language in @all { <li><div>{language.name}</div></li> }
  </ul>
}

view NewLanguageForm() {
  <form
    class="row short-form"
    on.submit={
      _ = await Server.languages.add(form)
      form.reset()
    }
  >
    <div><input name="name" aria-label="New language" placeholder="New language" required/></div>
    <button class="primary">"Add"</button>
  </form>
}
