// First pictures and redraws.
import tasks
import server/scenarios { set_disk_fault, wait }
import ../clerks { Clerk }
import ../helpers { diamond, founders_ox, new_door, new_ox, wheel }
import ../main { copyists, redrawers, Seat, with_server, with_traders }
import ../traders { Name }
import ./players {
  begin_writing, coins_of, finish_writing, join, newest_sign, number_after, send, verdict,
}

with scenarios

// ## A redraw keeps the wall

// The numbers of the oxen on a clerk's page, which come first and fill at most a row.
fn oxen_of(clerk: Clerk) -> List<Text> {
  lines = send("ann", "clerk {clerk.name}").lines().map(line => line.words().map(word => "{word}"))
  at = lines.find_where(words => words.first() == "ox") else panic("a clerk knows an ox")
  lines[at + 1][..lines[at].count(word => word == "ox")]
}

test "a redraw stays on the wall when traders copy the old sign from their errands" {
  others = [
    Seat { name: "ann", coins: 20 },
    Seat { name: "bob" },
    Seat { name: "cy" },
    Seat { name: "di", clerk: :hanno },
  ]
  with_traders(copyists() + others, () => {
    expect send("ann", "redraw ox {new_ox}").contains("You show the clerks #7 beside an ox")
    for i, seat in copyists() {
      clerk = seat.clerk.title
      reply = send(seat.name, "copy")
      expect verdict(reply)
        == "{clerk} reads #{8 + i} and brings an ox. You earn 2 coins. "
          + "That sign has been replaced, so {clerk} won't remember it."
      expect number_after(reply, "You have ") == 2
      expect send("ann", "wall #{8 + i}")
        .starts_with("#{8 + i} was copied from #1 by {seat.name}, ")
    }

    expect send("ann", "wall ox").starts_with("#7 is a first picture of an ox, by ann.")
    for clerk in Clerk.all { expect oxen_of(clerk) == ["#7", "#1"] }

    // The new line is learned as ever, and pushes the old example out.
    expect verdict(send("bob", "copy #7")) == "Abdi reads #20 and brings an ox. You earn 5 coins."
    expect send("ann", "wall ox").starts_with("#20 was copied from #7 by bob, ")
    expect oxen_of(:abdi) == ["#20", "#7"]
    expect verdict(send("cy", "copy"))
      == "Abdi reads #21 and brings a door. The customer wanted an ox, and leaves."
    expect verdict(send("di", "copy"))
      == "Hanno reads #22 and brings an ox. You earn 2 coins. "
        + "That sign has been replaced, so Hanno won't remember it."
  })
}

test "a copy is outdated by a redraw that goes up while it's being written" {
  with_traders([Seat { name: "ann", coins: 20 }, Seat { name: "bob" }], () => {
    begin_writing("bob", "copy")
    expect send("ann", "redraw ox {new_ox}").contains("You show the clerks #7 beside an ox")
    expect verdict(finish_writing("bob"))
      == "Abdi reads #8 and brings an ox. You earn 2 coins. "
        + "That sign has been replaced, so Abdi won't remember it."
    for clerk in Clerk.all { expect oxen_of(clerk) == ["#7", "#1"] }
    expect send("bob", "wall #8").starts_with("#8 was copied from #1 by bob, ")
  })
}

test "the old drawing stays off the wall, though its writer was shown the redraw" {
  seats = [
    Seat { name: "ann", coins: 20 },
    Seat { name: "bob" },
    Seat { name: "cy", clerk: :hanno },
  ]
  with_traders(seats, () => {
    expect send("ann", "redraw ox {new_ox}").contains("You show the clerks #7 beside an ox")
    expect send("bob", "errand").contains("The wall has #7:")
    expect verdict(send("bob", "draw {founders_ox}"))
      == "Abdi reads #8 and brings an ox. You earn 2 coins. "
        + "That's more like the old sign, so Abdi won't remember it."
    expect send("bob", "wall #8").starts_with("#8 was copied from #7 by bob, ")
    expect coins_of("bob") == 2

    expect verdict(send("cy", "copy #1"))
      == "Hanno reads #9 and brings an ox. You earn 2 coins. "
        + "That sign has been replaced, so Hanno won't remember it."
    expect send("ann", "wall ox").starts_with("#7 is a first picture of an ox, by ann.")
    for clerk in Clerk.all { expect oxen_of(clerk) == ["#7", "#1"] }
  })
}

test "an order that's read by the old sign is learned only if it's the drawing on the wall" {
  cross = "c1-c5 a2-e2"
  seats = [
    Seat { name: "ann", coins: 20 },
    Seat { name: "bob" },
    Seat { name: "cy", clerk: :hanno },
    Seat { name: "di" },
    Seat { name: "ed", clerk: :hanno },
  ]
  with_traders(seats, () => {
    expect send("ann", "redraw ox {new_ox}").contains("You show the clerks #7 beside an ox")
    expect verdict(send("bob", "copy #7")) == "Abdi reads #8 and brings an ox. You earn 5 coins."
    expect verdict(send("cy", "draw #8 {cross}"))
      == "Hanno reads #9 and brings an ox. You earn 8 coins. "
        + "That's more like the old sign, so Hanno won't remember it."
    expect send("ann", "wall ox").starts_with("#8 was copied from #7 by bob, ")

    // Abdi has forgotten #1, so he reads the same strokes by the new ox.
    expect verdict(send("di", "draw #8 {cross}"))
      == "Abdi reads #10 and brings an ox. You earn 8 coins."
    expect send("ann", "wall ox").starts_with("#10 was copied from #8 by di, ")
    expect verdict(send("ed", "copy #10")) == "Hanno reads #11 and brings an ox. You earn 8 coins."
    expect oxen_of(:hanno) == ["#11", "#7", "#1"]
  })
}

// ## Pictures that are written at the same time

test "when two traders draw a good at once, one picture goes up" {
  with_server(() => {
    for name in ["ann", "bo"] { _ = join(name) }
    line = "picture wheel {wheel}"
    replies = simulate(only: [], () => tasks.map(["ann", "bo"], name => send(name, line)))
    expect replies.count(reply => reply.contains("You show the clerks #7 beside a wheel")) == 1
    expect replies.count(reply => reply.contains("There's a sign for that.")) == 1
    expect send("ann", "wall wheel").starts_with("#7 is a first picture of a wheel, by ")
  })
}

test "a redraw is refused, for free, if another of that good goes up while it's being written" {
  with_traders(redrawers(["ann", "bob"]), () => {
    begin_writing("ann", "redraw door {new_door}")
    expect send("bob", "redraw door {diamond}")
      == "You write 5 strokes...\nSomeone has just redrawn that. Look at it first: wall door"
    expect finish_writing("ann").contains("You show the clerks #7 beside a door")
    expect coins_of("ann") == 0 and coins_of("bob") == 20
    expect send("bob", "wall #8") == "There's no sign with that number."

    expect send("bob", "redraw door {diamond}").contains("You show the clerks #8 beside a door")
    expect coins_of("bob") == 0
    expect send("ann", "wall door").starts_with("#8 is a first picture of a door, by bob.")
  })
}

test "redraws of two goods can be written at once" {
  with_traders(redrawers(["ann", "bob"]), () => {
    begin_writing("ann", "redraw door {new_door}")
    expect send("bob", "redraw fish {diamond}").contains("You show the clerks #8 beside a fish")
    expect finish_writing("ann").contains("You show the clerks #7 beside a door")
    expect coins_of("ann") == 0 and coins_of("bob") == 0
  })
}

test "of redraws that are begun together, one goes up, however slow the disk is" {
  names: List<Name> = ["ann", "bob", "cy"]
  with_traders(redrawers(names), () => {
    if each(false, true) { set_disk_fault(:slow(1s)) }
    replies = simulate(only: [], () => tasks.map(names, name => send(name, "redraw ox {new_ox}")))
    for i, name in names {
      expect coins_of(name) == if replies[i].contains("You show the clerks #7 ") { 0 } else { 20 }
    }

    expect replies.count(reply => reply.contains("Someone has just redrawn that.")) == 2
    expect newest_sign("ann") == 7
  })
}

table Redraw | good: Str | paths: Str                         | seconds: Int {
  quick_ox   | "ox"      | new_ox                             | 5
  slow_ox    | "ox"      | "{new_ox} a5-e5 b1-b2 d1-d2 b4-b5" | 9
  door       | "door"    | diamond                            | 5
}

data Attempt { redraw: Redraw, delay: Delay }

type Delay = Int where 0 <= it <= 10

// Each trader starts at their own part of a second, so that no two things happen at once.
test "of redraws at any times, just those that no other overtook go up and are paid for" (
  anns: Attempt,
  bobs: Attempt,
  cys: Attempt,
) {
  set_time_limit(120s)
  names: List<Name> = ["ann", "bob", "cy"]
  redraws = [anns, bobs, cys].map(attempt => attempt.redraw)
  starts = [1s * anns.delay, 1s * bobs.delay + 300ms, 1s * cys.delay + 600ms]
  ends = List.filled_by(3, i => starts[i] + 1s * redraws[i].seconds)

  var winners = List<Int>()
  for i in List.filled_by(3, at => at).sorted_by(at => ends[at]) {
    is_overtaken =
      winners.any(other => redraws[other].good == redraws[i].good and ends[other] > starts[i])
    if not is_overtaken { winners.push(i) }
  }

  with_traders(redrawers(names), () => {
    replies = tasks.map_index(3, i => {
      wait(starts[i])
      send(names[i], "redraw {redraws[i].good} {redraws[i].paths}")
    })

    for i, name in names {
      expect coins_of(name) == if winners.has(i) { 0 } else { 20 }
      if winners.find(i) is some(place) {
        expect replies[i].contains("You show the clerks #{7 + place} ")
      } else {
        expect replies[i].ends_with("Look at it first: wall {redraws[i].good}")
      }
    }

    expect newest_sign("ann") == 6 + winners.size
  })
}
