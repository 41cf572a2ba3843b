import test_tabs { BrowserTab, css }
import server/scenarios
import ./main { play }
import ./people { invited }

with scenarios

fn add_by_form(tab: BrowserTab, kind: Str, name: Str) {
  tab.click("Add {kind}")
  tab.type("Name", name)
  tab.click("Add")
}

fn names_under(tab: BrowserTab, heading: Str) -> List<Text> {
  tab.texts(css("section[aria-label='{heading}'] li strong"))
}

test "each piece is listed under its kind, where no two have one name" with test_tabs {
  play(() => {
    tab = invited("ada", :artist).0.open_tab("/pieces")
    expect tab.is_visible("There are no closing cards yet.")
    add_by_form(tab, "opening", "Dragon")
    add_by_form(tab, "gameplay scene", "Dragon")
    add_by_form(tab, "opening", "Rescue")
    add_by_form(tab, "opening", "dragon ")
    expect tab.is_visible("Dragon is already on the list.")
    tab.click("Cancel")
    expect names_under(tab, "Openings") == ["Dragon", "Rescue"]
    expect names_under(tab, "Gameplay scenes") == ["Dragon"]

    tab.type("Find a piece", "resc")
    expect tab.texts(css("li strong")) == ["Rescue"]
  })
}

test "an artist edits a piece, retires it and brings it back" with test_tabs {
  play(() => {
    tab = invited("ada", :artist).0.open_tab("/pieces")
    add_by_form(tab, "opening", "Dragon")
    tab.click("More for Dragon")
    tab.click("Edit")
    tab.type("Name", "Wyvern")
    tab.type("Where its videos are kept", "https://drive.example/wyvern")
    tab.click("Save")
    expect tab.attribute("Videos", "href") == "https://drive.example/wyvern"

    tab.click("More for Wyvern")
    tab.click("Retire from new orders")
    expect names_under(tab, "Openings").is_empty()
    tab.click("Show retired")
    tab.click("More for Wyvern")
    tab.click("Bring back")
    tab.click("Show retired")
    expect names_under(tab, "Openings") == ["Wyvern"]
  })
}

test "an edit from an old screen doesn't undo another artist's" {
  play(() => {
    ((ada, _), (art, _)) = (invited("ada", :artist), invited("art", :artist))
    seen = Details { name: "Dragon" }
    id = ada.send(Server.pieces.add(:opening, seen))
    _ = ada.send(Server.pieces.update(id, Edit.of(seen, Details { name: "Wyvern" })))
    late = Server.pieces.update(id, Edit.of(seen, Details { ..seen, note: "Louder" }))
    expect art.send(late) fails e and e.code == "changed_elsewhere"
  })
}

test "a marketer can read the list, and a script in a location is only text" with test_tabs {
  play(() => {
    dragon = Details { name: "Dragon", location: "javascript:alert(1)" }
    _ = invited("ada", :artist).0.send(Server.pieces.add(:opening, dragon))
    tab = invited("mia", :marketer).0.open_tab("/pieces")
    expect tab.texts(css("li code")) == ["javascript:alert(1)"] and tab.count(css("li a")) == 0
    expect not tab.is_visible("Add opening") and not tab.is_visible("More for Dragon")
  })
}
