// What has to hold on every screen, for every role.
import test_tabs { BrowserTab, css }
import server/scenarios
import ../share/kinds { Kind }
import ./account { signed_in }
import ./main { play }
import ./pieces { Details }
import ./queue
import ./support/requests { terms_of }
import ./support/studio { open_studio, spring_with_two_ads }

const addresses = [
  "/", "/ads/1", "/order", "/campaigns", "/next", "/pieces", "/languages", "/people",
]

// A tooltip shows while its own element has the focus, so a label's has to be on its box too.
const tip_for_mouse_only =
  "[data-tip]:not(button:enabled, input:enabled, [tabindex='0'], :has(input:enabled[data-tip]))"

test "every tooltip can be reached with the keyboard" with scenarios, test_tabs {
  play(() => {
    var studio = open_studio()
    studio.add_piece(:opening, Details { name: "Escape", note: "A car chase" })
    studio.order(studio.mia, "Dragon Boss Install German")
    studio.ada.send(Server.queue.start(studio.video("Dragon German")))
    tab = each(copy studio.ada, copy studio.mia, signed_in("admin")).open_tab("/")
    found = addresses.filter(address => {
      tab.visit(address)
      tab.count(css(tip_for_mouse_only)) > 0
    })

    expect found == []
  })
}

test "each form ends in a button that leaves it, and one that sends it" with scenarios, test_tabs {
  play(() => {
    (studio, admin) = (spring_with_two_ads(), signed_in("admin"))
    studio.assemble(1, "")
    spring = studio.open_campaign(studio.mia, "Spring")
    forms: List<(BrowserTab, List<Text>, List<Text>)> = [
      (copy spring, ["Move"], ["Close", "Save"]),
      (copy spring, ["Rename"], ["Close", "Save"]),
      (copy spring, ["Swap a piece"], ["Close", "Save"]),
      (studio.mia.open_tab("/ads/2"), ["Change my order for Spring"], ["Close", "Save"]),
      (admin.open_tab("/pieces"), ["Add opening"], ["Cancel", "Add"]),
      (admin.open_tab("/pieces"), ["More for Hook", "Edit"], ["Cancel", "Save"]),
      (admin.open_tab("/people"), ["Invite someone"], ["Cancel", "Invite"]),
      (admin.open_tab("/ads/1"), ["Say where it is"], ["Cancel", "Save"]),
    ]

    for (tab, clicks, buttons) in forms {
      for target in clicks { tab.click(target) }
      expect tab.texts(css("dialog footer button")) == buttons
      tab.click(buttons[0])
      expect tab.count(css("dialog")) == 0
    }
  })
}

// The browser goes over all that's drawn at each change, so a screen that draws a whole list gets
// slow. The order form has to offer every piece, and draws just one box for each.
test "no other screen draws more as the studio's lists grow" with scenarios, test_tabs {
  set_time_limit(2m)
  play(() => {
    var studio = open_studio(), drawn = List<List<Text>>()
    admin = signed_in("admin")
    for round in 0..2 {
      for n in 0..30 {
        names = Kind.all.map(kind => "{kind.name}-{round}-{n}")
        for kind in Kind.all { studio.add_piece(kind, Details { name: names[Int(kind)] }) }
        studio.order(studio.mia, "{names.join(" ")} German", terms_of("Week {round}-{n}", ""))
      }

      tab = admin.open_tab("/")
      drawn.push(addresses.filter(it => it != "/order").map(address => {
        tab.visit(address)
        "{address} has {tab.count(css("main tr, main input, main .list > li"))}"
      }))

      tab.close()
    }

    expect drawn[1] == drawn[0]
  })
}
