// test/full_studio.py tries both limits at their edges, on the built server.
import test_tabs
import server/scenarios
import ./main { play }
import ./pieces { Details }
import ./support/pages { tick_all }
import ./support/studio { numbered, open_studio }

test "an order that's over a limit says so, and its draft is kept" with scenarios, test_tabs {
  set_time_limit(2m)
  play(() => {
    var studio = open_studio()
    (scenes, closings, spoken) = (numbered("S", 20), numbered("C", 25), numbered("L", 20))
    for name in scenes { studio.add_piece(:scene, Details { name }) }
    for name in closings { studio.add_piece(:closing, Details { name }) }
    for name in spoken { studio.add_language(name) }
    for scene in scenes {
      studio.order(studio.mia, "Dragon {scene} {closings.join(",")} {spoken.join(",")}")
    }

    tab = studio.mia.open_tab("/order")
    tick_all(tab, "Rescue Boss Install German")
    tab.type("Campaign (optional)", "Spring")
    tab.click("Place order")
    expect tab.is_visible(
      "One person can have at most 10,000 orders for open ads. No more ads fit."
    )
    tab.reload()
    expect tab.is_checked("Rescue") and tab.is_visible("1 ad")
    expect tab.value("Campaign (optional)") == "Spring"
  })
}
