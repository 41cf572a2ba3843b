// What has to hold on every screen, for every role.
import test_tabs { css }
import server/scenarios
import ./account { signed_in }
import ./main { play }
import ./pieces { Details }
import ./queue
import ./studio { open_studio }

const addresses = [
  "/", "/ads/1", "/order", "/campaigns", "/next", "/pieces", "/languages", "/people",
]

// A tooltip shows while its own element has the focus, so a label's has to be on its box too.
const tip_for_mouse_only =
  "[data-tip]:not(button:enabled, input:enabled, [tabindex='0'], :has(input:enabled[data-tip]))"

test "every tooltip can be reached with the keyboard" with scenarios, test_tabs {
  play(() => {
    var studio = open_studio()
    studio.add_piece(:opening, Details { name: "Chase", note: "A car chase" })
    studio.order(studio.mia, "Dragon Boss Install German")
    studio.ada.send(Server.queue.start(studio.video("Dragon German")))
    tab = each(copy studio.ada, copy studio.mia, signed_in("admin")).open_tab("/")
    found = addresses.filter(address => {
      tab.visit(address)
      tab.count(css(tip_for_mouse_only)) > 0
    })

    expect found == []
  })
}
