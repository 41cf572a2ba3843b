import tasks
import test_tabs { css }
import server/scenarios
import ./ads
import ./main { play }
import ./people { invited }
import ./order_form
import ./support/pages { shelf_counts, table_rows }
import ./support/requests { canceling_orders, due_on }
import ./support/studio { open_studio }

with scenarios

test "an artist marks an ad as assembled, says where it is, and reopens it" with test_tabs {
  play(() => {
    studio = open_studio()
    studio.order(studio.mia, "Dragon Boss Install English,German", due_on("2027-02-28"))
    expect not studio.ada.open_tab("/ads/2").is_visible("Mark as assembled")
    expect not studio.mia.open_tab("/ads/1").is_visible("Mark as assembled")
    tab = studio.ada.open_tab("/ads/1")
    tab.click("Mark as assembled")
    tab.click("Say where it is")
    tab.type("Link or folder", "https://drive.example/1")
    tab.click("Save")

    shelf = studio.mia.open_tab("/?shelf=assembled")
    expect shelf_counts(shelf) == ["1", "0", "1", "1"]
    expect table_rows(shelf)
      == ["#1 | Assembled | Dragon | Boss | Install | English | mia | Mar 1, 2027"]
    shelf.click("#1")
    expect shelf.is_visible("Assembled by ada on Mar 1, 2027") and not shelf.is_visible("Reopen")
    expect shelf.attribute("The finished video", "href") == "https://drive.example/1"
    expect not shelf.has_text(css("main"), ", late")

    tab.click("Reopen")
    tab.click("Yes, reopen")
    expect tab.is_visible("Ready")
  })
}

test "an ad that's assembled isn't made again for whoever orders it later" with test_tabs {
  play(() => {
    studio = open_studio()
    studio.order(studio.mia, "Dragon Boss Install English")
    studio.ada.send(Server.assembly.mark([1]))
    studio.mia.send(canceling_orders(studio.mia, [1]))
    studio.tick("Dragon English", is_made: false)

    choice = studio.choice("Dragon Boss Install English")
    expect studio.max.send(Server.order_form.preview(choice))[0].stage is :assembled
    studio.order(studio.max, "Dragon Boss Install English")
    expect shelf_counts(studio.max.open_tab("/?mine=true")) == ["0", "0", "0", "1"]
  })
}

test "the ad that was assembled last is listed first" with test_tabs {
  play(() => {
    studio = open_studio()
    for video in ["Dragon German", "Dragon Japanese", "Install Japanese"] { studio.tick(video) }
    studio.order(studio.mia, "Dragon Boss Install English,German,Japanese")
    for number in [2, 3, 1] {
      studio.ada.send(Server.assembly.mark([number]))
      scenarios.wait(1m)
    }

    expect studio.mia.open_tab("/?shelf=assembled").texts(css(".row-link")) == ["#1", "#3", "#2"]
  })
}

test "nothing is marked if one of the ads has lost a piece meanwhile" {
  play(() => {
    studio = open_studio()
    studio.tick("Dragon German")
    studio.order(studio.mia, "Dragon Boss Install English,German")
    studio.tick("Install German", is_made: false)
    expect studio.ada.send(Server.assembly.mark([1, 2])) fails e
      and e.message == "Ad #2 still lacks Install in German."
    expect studio.ada.send(Server.ads.sheet(1)).ad.stage is :ready
  })
}

test "of two artists who mark an ad at once, one is told that it's done" {
  play(() => {
    studio = open_studio()
    artists = [copy studio.ada, invited("art", :artist).0]
    studio.order(studio.mia, "Dragon Boss Install English")
    simulate(only: [], () => {
      replies = tasks.map_index(2, i => artists[i].post_call(Server.assembly.mark([1])))
      expect replies.count(reply => reply.status() == 200) == 1
      expect replies.count(reply => reply.contains("has already assembled ad #1.")) == 1
    })
  })
}

test "an old screen can't reopen an ad that has been assembled again" {
  play(() => {
    studio = open_studio()
    ada = studio.ada
    studio.order(studio.mia, "Dragon Boss Install English")
    ada.send(Server.assembly.mark([1]))
    first = ada.send(Server.ads.sheet(1)).assembled else panic("it was just marked")
    ada.send(Server.assembly.take_back(Seen.of(first)))
    expect ada.send(Server.assembly.set_location(1, first.at, Edit.of("", "S:/ads"))) fails e
      and e.message == "That ad is no longer marked as assembled."

    scenarios.wait(1m)
    ada.send(Server.assembly.mark([1]))
    expect ada.send(Server.assembly.take_back(Seen.of(first))) fails e
      and e.code == "changed_elsewhere"
  })
}

test "the place of an ad's first cut isn't saved on the one that replaced it" with test_tabs {
  play(() => {
    (studio, (art, _)) = (open_studio(), invited("art", :artist))
    studio.order(studio.mia, "Dragon Boss Install English")
    studio.ada.send(Server.assembly.mark([1]))
    tab = studio.ada.open_tab("/ads/1")
    tab.click("Say where it is")
    tab.type("Link or folder", "S:/first-cut")

    // Her page either misses what follows, or catches up just before she saves.
    tab.hide()
    first = art.send(Server.ads.sheet(1)).assembled else panic("it was just marked")
    art.send(Server.assembly.take_back(Seen.of(first)))
    scenarios.wait(1m)
    art.send(Server.assembly.mark([1]))
    if each(false, true) { tab.set_network(:late_request(20s)) }
    tab.show()
    scenarios.wait(5s)
    tab.click("Save")
    scenarios.wait(1m)
    expect art.send(Server.ads.sheet(1)).assembled?.location == ""
    expect tab.is_visible("Ad #1 has been assembled again, so this may not be the right video.")
  })
}
