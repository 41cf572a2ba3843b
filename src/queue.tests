import server/scenarios
import ./assembly
import ./main { play }
import ./orders { due_on }
import ./studio { canceling, open_studio, Studio }
import ./pieces
import ./ads

with scenarios

fn scores(studio: Studio) -> List<Text> {
  studio.mia.send(Server.queue.list()).jobs.map(job => "{job.title} {job.finishes}+{job.helps}")
}

test "a wordless piece is ranked once for all languages, and another once for each" {
  play(() => {
    studio = open_studio()
    studio.tick("Dragon German")
    studio.order(studio.mia, "Rescue Boss Install English,German")
    studio.order(studio.mia, "Dragon Puzzle Install English,German,Japanese")
    expect scores(studio) == [
      "Puzzle 2+1",
      "Rescue in English 1+0",
      "Rescue in German 1+0",
      "Dragon in Japanese 0+1",
      "Install in Japanese 0+1",
    ]
  })
}

test "an ad counts once while anyone wants it, and not once it's canceled or assembled" {
  play(() => {
    studio = open_studio()
    studio.order(studio.mia, "Dragon Boss Install German")
    studio.order(studio.max, "Dragon Boss Install German")
    expect scores(studio) == ["Dragon in German 1+0"]
    studio.mia.send(canceling(1))
    expect scores(studio) == ["Dragon in German 1+0"]
    studio.max.send(canceling(1))
    expect scores(studio).is_empty()

    studio.order(studio.mia, "Dragon Boss Install English")
    studio.ada.send(Server.assembly.mark([2]))
    studio.tick("Boss", is_made: false)
    expect scores(studio).is_empty()
  })
}

test "of videos that tie, the one that's due first goes first, and a date beats none" {
  play(() => {
    studio = open_studio()
    studio.order(studio.mia, "Dragon Boss Bonus English")
    studio.order(studio.mia, "Rescue Boss Install English", due_on("9999-01-01"))
    studio.order(studio.mia, "Dragon Boss Install German", due_on("2027-12-31"))
    expect scores(studio)
      == ["Dragon in German 1+0", "Rescue in English 1+0", "Bonus in English 1+0"]
  })
}

// The ranking is a promise, so this follows it to the end, and holds it to each one.
test "making a video readies exactly as many ads as the ranking said" {
  play(() => {
    (studio, position) = (open_studio(), each(0, 1, 3))
    studio.order(studio.mia, "Dragon,Rescue Boss,Puzzle Install,Bonus English,German,Japanese")
    studio.order(studio.max, "Rescue Puzzle Install,Bonus German")
    var ready = 1
    loop {
      jobs = studio.ada.send(Server.queue.list()).jobs
      if jobs.is_empty() { break }
      job = jobs[position % jobs.size]
      studio.ada.send(Server.pieces.set_made(job.video, true))
      ready += job.finishes
      expect studio.mia.send(Server.ads.board(:ready, false)).ads.size == ready
    }

    expect ready == 24
  })
}
