import calls { ExportCall, Seen }
import tasks
import test_tabs { BrowserTab, css }
import server/scenarios { kill, start, TestClient, wait }
import ./account { signed_in }
import ./ads { Shelf }
import ./assembly
import ./main { play }
import ./order_form
import ./queue
import ./support/answers { listed_orders }
import ./support/pages { shelf_counts, table_rows }
import ./support/requests { canceling_orders, terms_of }
import ./support/studio { open_studio, Studio }

with scenarios

const dragon = "Dragon Boss Install German"
const rescue = "Rescue Boss Install German"

// Mia and Max share ad 1, which has the Dragon. Ad 2 has the Rescue and is hers alone. She's
// disabled.
fn after_mia_left() -> (Studio, TestClient, Text) {
  (studio, admin) = (open_studio(), signed_in("admin"))
  studio.order(studio.mia, dragon, terms_of("Spring", "2030-03-05"))
  wait(1s)
  studio.order(studio.max, dragon, terms_of("Summer", "2030-06-01"))
  studio.order(studio.mia, rescue)
  mia_id = id_of(admin, "mia")
  _ = admin.send(Server.people.set_disabled(mia_id, true))
  (studio, admin, mia_id)
}

fn setting_aside(id: Str, leaving_ads: Int) -> ExportCall<()> {
  Server.people.set_aside(Seen.of(Departure { id, leaving_ads }))
}

fn listed(studio: Studio, shelf: Shelf) -> List<Text> {
  studio.ada.send(Server.ads.board(shelf, false)).ads.map(ad => {
    "#{ad.number} | {ad.marketers} | {ad.campaigns} | {ad.due.map(day => "{day}") else ""}"
  })
}

const with_mias: List<Text> = ["#1 | max, mia | Spring, Summer | 2030-03-05", "#2 | mia |  | "]
const without_mias: List<Text> = ["#1 | max | Summer | 2030-06-01"]

fn set_aside_names(admin: TestClient) -> List<Text> {
  admin.send(Server.people.list()).filter(it => it.has_orders_set_aside).map(it => it.name)
}

test "disabling changes no ad, but orders that are set aside count for nothing" {
  play(() => {
    (studio, admin, mia_id) = after_mia_left()
    expect admin.send(Server.people.departure(mia_id)).leaving_ads == 1
    expect listed(studio, :waiting) == with_mias and set_aside_names(admin).is_empty()

    admin.send(setting_aside(mia_id, 1))
    expect listed(studio, :open) == without_mias and set_aside_names(admin) == ["mia"]
    expect studio.ada.send(Server.ads.board(:open, false)).counts.map(it => it.1) == [1, 0, 1, 0]
    expect listed_orders(studio, 1) == [("max", terms_of("Summer", "2030-06-01"))]
    expect listed_orders(studio, 2).is_empty()
    expect studio.ada.send(Server.ads.sheet(2)).ad.stage is :canceled
    jobs = studio.ada.send(Server.queue.list()).jobs
    expect jobs.map(job => (job.title, job.finishes, job.due.map(day => "{day}") else ""))
      == [("Dragon in German", 1, "2030-06-01")]

    both = studio.choice("Dragon,Rescue Boss Install German")
    expect studio.max.send(Server.order_form.preview(both)).map(it => it.marketers) == ["max", ""]

    studio.order(studio.max, rescue)
    expect listed(studio, :open) == without_mias + ["#2 | max |  | "]
  })
}

test "orders stay set aside through a restart, and come back exactly as they were" {
  play(() => {
    (studio, admin, mia_id) = after_mia_left()
    sheets = [1, 2].map(number => studio.ada.send(Server.ads.sheet(number)))
    admin.send(setting_aside(mia_id, 1))
    kill()
    start([])
    expect listed(studio, :open) == without_mias and set_aside_names(admin) == ["mia"]

    is_enabled = each(true, false)
    if is_enabled {
      _ = admin.send(Server.people.set_disabled(mia_id, false))
    } else {
      admin.send(Server.people.bring_back(mia_id))
    }

    expect listed(studio, :waiting) == with_mias and set_aside_names(admin).is_empty()
    expect [1, 2].map(number => studio.ada.send(Server.ads.sheet(number))) == sheets
    expect admin.send(Server.people.list()).any(it => it.is_disabled) != is_enabled
  })
}

test "only an admin can set orders aside or bring them back, and only a disabled account's" {
  play(() => {
    (studio, admin, mia_id) = after_mia_left()
    expect admin.send(setting_aside(id_of(admin, "max"), 0)) fails e
      and e.message == "Only a disabled account's orders can be set aside."
    expect admin.send(setting_aside("nobody", 0)) fails e and e.kind is :not_found

    other = each(copy studio.max, copy studio.ada)
    expect other.send(setting_aside(mia_id, 1)) fails e and e.kind is :forbidden
    expect listed(studio, :open) == with_mias
    admin.send(setting_aside(mia_id, 1))
    expect other.send(Server.people.bring_back(mia_id)) fails e and e.kind is :forbidden
    expect listed(studio, :open) == without_mias
  })
}

test "an assembled ad stays assembled, and leaves the lists if it's reopened" {
  play(() => {
    (studio, admin, mia_id) = after_mia_left()
    studio.tick("Rescue German")
    studio.ada.send(Server.assembly.mark([2]))
    admin.send(setting_aside(mia_id, 0))
    expect listed(studio, :assembled) == ["#2 |  |  | "]

    cut = studio.ada.send(Server.ads.sheet(2)).assembled else panic("it was just marked")
    studio.ada.send(Server.assembly.take_back(Seen.of(cut)))
    expect listed(studio, :open) == without_mias
  })
}

test "nothing is set aside if more or fewer ads would leave than the admin was told" {
  play(() => {
    (studio, admin, mia_id) = after_mia_left()
    studio.order(studio.max, rescue)
    expect admin.send(setting_aside(mia_id, 1)) fails e and e.code == "changed_elsewhere"
    studio.max.send(canceling_orders(studio.max, [2]))
    expect admin.send(setting_aside(mia_id, 0)) fails e and e.code == "changed_elsewhere"
    expect listed(studio, :open) == with_mias
  })
}

test "if one admin enables an account as another sets its orders aside, they end up counting" {
  play(() => {
    (studio, admin, mia_id) = after_mia_left()
    simulate(only: [], () => {
      _ = tasks.map_index(2, i => if i == 0 {
        admin.post_call(setting_aside(mia_id, 1))
      } else {
        admin.post_call(Server.people.set_disabled(mia_id, false))
      })

      expect listed(studio, :open) == with_mias
    })
  })
}

// ## Through the page

fn pick(office: BrowserTab, item: Str) {
  office.click("Change mia@example.com")
  office.click(item)
}

fn mias_status(office: BrowserTab) -> List<Text> { office.texts(css("td .row:has(.danger)")) }

test "an admin is told what will leave, sets the orders aside and brings them back" with test_tabs {
  play(() => {
    (studio, admin, _) = after_mia_left()
    (office, ads) = (admin.open_tab("/people"), studio.ada.open_tab("/"))
    office.click("Change max@example.com")
    expect office.is_visible("Disable") and not office.is_visible("Set their orders aside")
    office.press("escape")

    pick(office, "Set their orders aside")
    expect office.has_text(css("dialog"), "1 open ad will leave the lists.")
    office.click("Cancel")
    expect mias_status(office) == ["marketer Disabled"] and listed(studio, :open) == with_mias

    pick(office, "Set their orders aside")
    office.click("Yes, set aside")
    expect mias_status(office) == ["marketer Disabled Orders set aside"]
    wait(15s)
    expect shelf_counts(ads) == ["1", "0", "1", "0"]
    expect table_rows(ads)
      == ["#1 | Lacks 1 | Missing: Dragon | Boss | Install | German | max Summer | Jun 1, 2030"]

    pick(office, "Bring their orders back")
    expect mias_status(office) == ["marketer Disabled"]
    wait(15s)
    expect shelf_counts(ads) == ["2", "0", "2", "0"]
  })
}

test "an admin is asked again if the number changes while they decide" with test_tabs {
  play(() => {
    (studio, admin, _) = after_mia_left()
    office = admin.open_tab("/people")
    pick(office, "Set their orders aside")
    studio.order(studio.max, rescue)
    office.click("Yes, set aside")
    expect office.screen().contains("The number of ads that would leave has changed")
    expect mias_status(office) == ["marketer Disabled"]

    pick(office, "Set their orders aside")
    expect office.has_text(css("dialog"), "0 open ads will leave the lists.")
    office.click("Yes, set aside")
    expect mias_status(office) == ["marketer Disabled Orders set aside"]
  })
}
