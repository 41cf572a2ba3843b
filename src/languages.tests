import test_tabs { css }
import server/scenarios
import ./main { play }
import ./people { invited }
import ./pieces
import ./queue
import ./support/studio { open_studio }

test "an artist adds languages, but not the same one twice" with scenarios, test_tabs {
  play(() => {
    tab = invited("ada", :artist).0.open_tab("/languages")
    expect tab.is_visible("There are no languages yet.")
    for name in ["English", "German", " english "] {
      tab.type("New language", name)
      tab.click("Add")
    }

    expect tab.is_visible("English is already on the list.")
    expect tab.texts(css("main li strong")) == ["English", "German"]
  })
}

test "a language can't be given a name that shows as another's, or as nothing" with scenarios {
  play(() => {
    studio = open_studio()
    (name, refusal) = each(
      ("Ger\u{ad}man", "German is already on the list."),
      ("\u{200b}", "Enter a name that can be seen."),
    )
    expect studio.ada.send(Server.languages.add(name)) fails e and e.message == refusal
    renaming = Server.languages.rename(studio.id("English"), Edit.of("English", name))
    expect studio.ada.send(renaming) fails e and e.message == refusal
  })
}

test "a marketer isn't offered a way to add a language, and is refused" with scenarios, test_tabs {
  play(() => {
    (mia, _) = invited("mia", :marketer)
    expect not mia.open_tab("/languages").is_visible("New language")
    expect mia.send(Server.languages.add("Dutch")) fails e
      and e.message == "Only artists can do that."
  })
}

test "each language counts the pieces that are ready in it" with scenarios, test_tabs {
  play(() => {
    studio = open_studio()
    studio.ada.send(Server.pieces.set_retired(studio.id("Bonus"), true))
    expect studio.mia.open_tab("/languages").texts(css("main li small"))
      == ["3 of 5 pieces ready", "2 of 5 pieces ready", "1 of 5 pieces ready"]
  })
}

test "a language that's renamed and retired keeps its ads, but takes no more"
    with scenarios, test_tabs {
  play(() => {
    studio = open_studio()
    studio.order(studio.mia, "Dragon Boss Install German")
    tab = studio.ada.open_tab("/languages")
    tab.click("More for German")
    tab.click("Rename")
    tab.type("Name", "JAPANESE")
    tab.click("Save")
    expect tab.is_visible("Japanese is already on the list.")
    tab.type("Name", "Deutsch")
    tab.click("Save")
    tab.click("More for Deutsch")
    tab.click("Retire from new orders")
    expect tab.texts(css("main li strong")) == ["English", "Japanese", "Deutsch"]

    expect studio.max.send(studio.ordering("Dragon Boss Install German")) fails e
      and e.message == "Deutsch has been retired, so it can't be ordered."
    expect not studio.max.open_tab("/order").is_visible("Deutsch")
    tab.visit("/pieces")
    expect not tab.is_visible("Dragon in Deutsch")
    tab.click("Show retired")
    expect tab.is_visible("Dragon in Deutsch")
    expect studio.ada.send(Server.queue.list()).jobs[0].title == "Dragon in Deutsch"
  })
}
