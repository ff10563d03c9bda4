// Orders: what they earn, how they're read, what their source is and who reads them.
import server/scenarios { checkpoint, power_loss, start, wait }
import ../clerks { Clerk }
import ../helpers { drawn, founders_ox, new_town }
import ../main { Seat, with_scribes, with_server, with_traders }
import ../signs { Delivery }
import ../traders { Errand }
import ./players {
  connect, errand_in, join, listed_strokes, newest_sign, number_after, pages, send, sign_in,
  verdict,
}

with scenarios

// ## Pay and refusals

test "a faithful copy earns what the errand offered, and brings a new customer" {
  with_server(() => {
    _ = join("ann")
    offer = number_after(send("ann", "errand"), "to earn ")
    expect number_after(send("ann", "try copy -1"), "would earn ") == offer + 1

    reply = send("ann", "copy")
    expect reply.contains(" reads #7 and brings ") and reply.contains("A customer wants ")
    expect number_after(reply, "You earn ") == offer
    expect number_after(reply, "You have ") == offer
  })
}

test "an order that the clerk can't read earns nothing, and is recorded but doesn't go up" {
  with_traders([Seat { name: "ann", good: :door, clerk: :hanno }], () => {
    reply = send("ann", "draw c3-d3")
    expect reply.lines()[..2] == [
      "You write 1 stroke...",
      "Hanno turns #7 this way and that, and can't read it. The customer leaves.",
    ]
    expect number_after(reply, "You have ") == 0 and errand_in(reply).good != :door
    expect send("ann", "wall #7").lines()[0].ends_with("to order a door. Hanno couldn't read it.")
    expect send("ann", "wall door").starts_with("#2 is a first picture of a door, by Founders.")
  })
}

test "an order that's refused changes nothing" {
  with_server(() => {
    connect("guest")
    expect send("guest", each("errand", "copy", "try copy")).starts_with("Only a trader can")

    _ = join("ann")
    errand = send("ann", "errand")
    other = number_after(errand, "The wall has #") % 6 + 1
    expect send("ann", "copy #{other}").starts_with("That's a sign for ")
    expect send("ann", "copy #7") == "There's no sign with that number."
    expect send("ann", "copy -9").starts_with("That sign's strokes are numbered from 1 to ")
    expect send("ann", "draw") == "That needs 1 to 9 strokes."
    expect send("ann", "errand") == errand
  })
}

// ## Reading

test "the same strokes fetch an ox, however they're typed and whatever the customer wants" {
  paths = each(
    "b2-d2-d4-b4-b2 c4-d3",
    "c4-d3 b4-b2 d4-b4 d2-d4 b2-d2",
    "d3-c4 b2-b4-d4-d2-b2",
    "c4-d3-d2-b2-b4-d4-d3",
    "D4-D2 b2-c2 c2-d2 d3-c4-b4-b2 d4-b4",
  )
  with_server(() => {
    _ = join("ann")
    for id in 7..=8 {
      expect send("ann", "draw {paths}").contains(" reads #{id} and brings an ox. ")
      expect listed_strokes(send("ann", "wall #{id}"))
        == ["b2-d2", "b2-b4", "d2-d4", "d3-c4", "b4-d4"]
    }
  })
}

test "a copy is read as the strokes that were kept and added, however it's typed" {
  line = each(
    "copy -2 -4 a1-c3-e1",
    "copy e1-c3-a1 -4 -2",
    "copy -4 c3-e1 -2 c3-a1 -4",
    "copy a1-b2 -2 e1-d2-c3-b2 -4",
  )
  with_server(() => {
    _ = join("ann")
    errand = send("ann", "errand")
    shown = listed_strokes(errand)
    meant = drawn(([shown[0], shown[2], "a1-c3", "c3-e1"] + shown[4..]).join(" "))
    clerk = Clerk.all.first_where(it => errand.contains(it.title)) else panic("someone is there")
    delivery = Delivery { clerk, good: new_town().memory(clerk).reading(meant) }

    _ = send("ann", line)
    page = send("ann", "wall #7")
    expect page.lines()[0].ends_with(delivery.summary())
    expect listed_strokes(page) == meant.strokes().map(stroke => stroke.label())
  })
}

// ## The source

// Has a trader copy until they're shown a sign that's itself a copy, and returns that errand.
fn errand_with_a_copy(connection: Str) -> Text {
  loop {
    _ = send(connection, "copy -1")
    errand = send(connection, "errand")
    if number_after(errand, "The wall has #") > 6 { return errand }
  }
}

test "a copy of a sign that the player names has that source, and not the one that was shown" {
  with_server(() => {
    _ = join("ann")
    errand = errand_with_a_copy("ann")
    shown = number_after(errand, "The wall has #")
    named = number_after(send("ann", "wall #{shown}"), "was copied from #")
    strokes = listed_strokes(send("ann", "wall #{named}"))
    expect named != shown and strokes != listed_strokes(errand)
    expect listed_strokes(send("ann", "try copy #{named}")) == strokes

    id = newest_sign("ann") + 1
    paths = strokes.join(" ")
    _ = send("ann", each("copy #{named}", "draw #{named} {paths}", "draw {paths} #{named}"))
    power_loss()
    start([])
    connect("later")
    page = send("later", "wall #{id}")
    expect page.starts_with("#{id} was copied from #{named} by ann, ")
    expect listed_strokes(page) == strokes
  })
}

test "a sign that's only tried doesn't become the source of the next copy" {
  with_server(() => {
    _ = join("ann")
    errand = errand_with_a_copy("ann")
    shown = number_after(errand, "The wall has #")
    _ = send("ann", "try copy #{number_after(send("ann", "wall #{shown}"), "was copied from #")}")

    id = newest_sign("ann") + 1
    _ = send("ann", each("copy", "draw {listed_strokes(errand).join(" ")}"))
    expect send("ann", "wall #{id}").starts_with("#{id} was copied from #{shown} by ann, ")
  })
}

test "a trader copies the sign that they were shown, though the scribes have moved on" {
  with_scribes(() => {
    _ = join("ann")
    errand = send("ann", "errand")
    shown = number_after(errand, "The wall has #")
    wait(5m)
    id = number_after(send("ann", "copy"), " #")
    expect send("ann", "wall #{id}").starts_with("#{id} was copied from #{shown} by ann, ")
    expect id > 20
  })
}

// ## The clerk, for a trader on several connections

test "an order is refused if its connection was told of another clerk" {
  with_traders([Seat { name: "ann" }], () => {
    sign_in("ann", on: "twin")
    loop {
      errand = errand_in(send("ann", "copy"))
      if errand == (Errand { good: :ox, clerk: :batnoam }) { break }
      if errand.good != :ox {
        expect send("twin", "copy")
          == "That's a sign for an ox, which isn't wanted now. Type: errand"
      }
    }

    (before, id, since) = (pages("ann"), newest_sign("ann") + 1, checkpoint())
    for line in ["copy", "try copy", "copy #1", "draw {founders_ox}"] {
      expect send("twin", line) == "Batnoam is at the counter now. Type: errand"
    }

    expect checkpoint().at - since.at < 1000 and pages("ann") == before

    // Every other refusal comes first.
    expect send("twin", "copy #999") == "There's no sign with that number."
    expect send("twin", "copy -9") == "That sign's strokes are numbered from 1 to 8."
    expect send("twin", "draw") == "That needs 1 to 9 strokes."
    expect send("twin", "draw a5-b4").starts_with("That has nothing in common ")

    _ = send("twin", "errand")
    expect verdict(send("twin", "copy")).starts_with("Batnoam reads #{id} and brings an ox.")
  })
}

type Desk = left | middle | right

type Move = asking | copying | trying | copying_wanted | trying_wanted

test "on any of a trader's connections, an order goes just to the clerk that it last named" (
  moves: List<(Desk, Move)>,
) {
  set_time_limit(120s)
  with_traders([Seat { name: "ann" }], () => {
    var told = Desk.all.map(_ => Errand { good: :ox, clerk: :abdi })
    for desk in Desk.all { sign_in("ann", on: desk.name) }
    for (desk, move) in moves.first_items(20) {
      now = errand_in(send("ann", "errand"))
      shown = told[Int(desk)]
      founders_sign = Int(now.good) + 1
      reply = send(desk.name, match move {
        :asking => "errand"
        :copying => "copy"
        :trying => "try copy"
        :copying_wanted => "copy #{founders_sign}"
        :trying_wanted => "try copy #{founders_sign}"
      })

      if move is :asking {
        told[Int(desk)] = errand_in(reply)
      } else if move is :copying | :trying and shown.good != now.good {
        expect reply
          == "That's a sign for {shown.good.phrase}, which isn't wanted now. Type: errand"
      } else if shown.clerk != now.clerk {
        expect reply == "{now.clerk.title} is at the counter now. Type: errand"
        expect errand_in(send("ann", "errand")) == now
      } else if move is :trying | :trying_wanted {
        expect reply.contains("That would earn ")
      } else {
        expect verdict(reply).starts_with("{shown.clerk.title} reads #")
        told[Int(desk)] = errand_in(reply)
      }
    }
  })
}
