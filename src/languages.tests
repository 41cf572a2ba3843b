import test_tabs { css }
import server/scenarios
import ./main { play }
import ./people { invited }

test "an artist adds languages, but not the same one twice" with scenarios, test_tabs {
  play(() => {
    tab = invited("ada", :artist).0.open_tab("/languages")
    expect tab.is_visible("There are no languages yet.")
    for name in ["English", "German", " english "] {
      tab.type("New language", name)
      tab.click("Add")
    }

    expect tab.is_visible("English is already on the list.")
    expect tab.texts(css("main li > div")) == ["English", "German"]
  })
}

test "a marketer isn't offered a way to add a language, and is refused" with scenarios, test_tabs {
  play(() => {
    (mia, _) = invited("mia", :marketer)
    expect not mia.open_tab("/languages").is_visible("New language")
    expect mia.send(Server.languages.add("Dutch")) fails e
      and e.message == "Only artists can do that."
  })
}
