import server/scenarios { wait }
import ./main { play }
import ./studio { open_studio }
import ./pieces

with scenarios

pub fn due_on(day: Str) -> Terms { Terms { due: time.Date.parse(day) } }

test "ordering an ad again adds nothing, but another marketer can order it too" {
  play(() => {
    studio = open_studio()
    studio.order(studio.mia, "Dragon Boss Install English")
    four_ads = studio.ordering("Dragon,Rescue Boss Install English,German")
    expect studio.mia.send(four_ads) == Receipt { placed: 3, repeated: 1 }
    expect studio.max.send(four_ads) == Receipt { placed: 4, repeated: 0 }
  })
}

test "an order that's wrong is refused whole, with the reason" {
  play(() => {
    studio = open_studio()
    mia = studio.mia
    expect studio.ada.send(studio.ordering("Dragon Boss Install English")) fails e
      and e.message == "Only marketers can order ads."
    expect mia.send(Server.orders.place(Choice {}, Terms {})) fails e
      and e.message.starts_with("Choose an opening")
    expect mia.send(studio.ordering("Dragon Boss Boss English")) fails e
      and e.message == "Boss isn't one of the closing cards."
    expect mia.send(studio.ordering("Dragon Boss Install Dragon")) fails e
      and e.message == "That language isn't on the list."

    studio.ada.send(Server.pieces.set_retired(studio.id("Rescue"), true))
    expect mia.send(studio.ordering("Dragon,Rescue Boss Install English")) fails e
      and e.message == "Rescue has been retired, so it can't be ordered."
    expect mia.send(studio.ordering("Dragon Boss Install English")).placed == 1
  })
}

// A scene starts at 09:00 UTC on the first of March.
test "an ad can't be due on a day that has passed in every time zone" {
  play(() => {
    studio = open_studio()
    studio.order(studio.mia, "Dragon Boss Install English", due_on("2027-02-28"))
    wait(3h)
    expect studio.mia.send(
      studio.ordering("Dragon Boss Install German", due_on("2027-02-28"))
    ) fails e and e.message == "That day has already passed."
    studio.order(studio.mia, "Dragon Boss Install German", due_on("2027-03-01"))
  })
}
