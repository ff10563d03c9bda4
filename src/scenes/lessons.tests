// Lessons.
import tasks
import server/scenarios { checkpoint, close, set_disk_fault, start }
import ../clerks { Clerk }
import ../helpers { warnings_in, worn_door, worn_jar }
import ../main { Seat, stop_gently_or_not, with_server, with_traders, with_worn_jar }
import ../traders { Name }
import ./players {
  begin_writing, coins_of, connect, finish_writing, jar_lesson, join, newest_sign, number_after,
  pages, send, sign_in, verdict,
}

with scenarios

// ## Giving a lesson

test "two lessons make the worn jar a letter, which lasts through a restart" {
  with_worn_jar([Seat { name: "cy", good: :jar, clerk: :hanno }], () => {
    errand = send("ann", "errand")
    before = pages("ann")
    since = checkpoint()
    expect send("ann", "teach hanno jar") == jar_lesson(:hanno, 9)
    expect (checkpoint().at - since.at) / 1000 == 3
    expect send("ann", "errand") == errand.replace("You have 10 coins", "You have 5 coins")
    expect send("ann", "wall jar")
      .starts_with("#9 was copied from #8 by ann, to teach Hanno the sign for a jar.\n")

    after = pages("ann")
    expect warnings_in(after[0]) == ["Batnoam would bring a door instead of a jar."]
    expect after[1].contains("\n  #9 ann taught Hanno the sign for a jar.\n")
    expect after[2..4] == before[2..4]
    expect after[4].contains("jar          jar          tent\n")
      and after[4].contains("#9           #4           #5\n")
    expect send("ann", "teach hanno jar") == "Hanno already knows that sign."
    expect send("ann", "teach abdi jar") == "Abdi already knows that sign."

    expect send("ann", "teach batnoam jar") == jar_lesson(:batnoam, 10)
    expect send("ann", "wall #10").starts_with("#10 was copied from #9 by ann, ")
    expect coins_of("ann") == 0
    taught = pages("ann")
    expect taught[0].lines().last_items(4) == [
      "  #1           #2           #3           #10          #5           #6",
      "                                         letter",
      "",
      "Letters: 1 of 6",
    ]

    close("cy")
    stop_gently_or_not()
    start([])
    sign_in("cy")
    expect pages("cy") == taught
    expect verdict(send("cy", "copy #10")) == "Hanno reads #11 and brings a jar. You earn 7 coins."
  })
}

test "a lesson takes 5 coins, and not 4" {
  with_worn_jar([Seat { name: "cy", coins: 4 }, Seat { name: "di", coins: 5 }], () => {
    expect send("cy", "teach hanno jar") == "That costs 5 coins, which is more than you have."
    expect send("di", "teach hanno jar") == jar_lesson(:hanno, 9)
    expect coins_of("cy") == 4 and coins_of("di") == 0
  })
}

test "an errand ends with the offer of a lesson just when its clerk would get the sign wrong" {
  seats = [Seat { name: "cy", good: :jar, clerk: :hanno }, Seat { name: "di", good: :jar }]
  with_worn_jar(seats, () => {
    offer = "You have 0 coins. Type `copy` to earn 7, or leave strokes out, as in `copy -1`."
    advice = "A lesson costs 5 coins: teach hanno jar"
    expect send("cy", "errand")
      .ends_with("\n{offer}\nHanno would bring a door instead of a jar. {advice}")
    expect send("di", "errand").ends_with("\n{offer}")

    expect send("di", "draw b1-d1 b1-b3").contains("Abdi reads #9 and brings a jar.")
    expect send("cy", "errand").ends_with("`.\nHanno can't read the sign for a jar. {advice}")
    expect send("ann", "teach hanno jar").ends_with("Hanno #10 beside a jar, and pay 5 coins.")
    expect send("cy", "errand").ends_with("to earn 8, or leave strokes out, as in `copy -1`.")
  })
}

test "an errand offers a lesson even if it would be refused" {
  seats = [
    Seat { name: "cy", good: :door, clerk: :batnoam },
    Seat { name: "di", good: :jar, clerk: :hanno },
  ]
  with_worn_jar(seats, () => {
    expect send("cy", "draw {worn_jar}").contains("Batnoam reads #9 and brings a door.")
    expect send("di", "errand").ends_with(
      "\nHanno would bring a door instead of a jar. A lesson costs 5 coins: teach hanno jar"
    )
    expect send("di", "teach hanno jar")
      == "Hanno would then bring a jar instead of a door. "
        + "They have the same sign, so change one first."
  })
}

test "after a lesson, a trader still copies the sign that was shown with their errand" {
  with_worn_jar([Seat { name: "cy", good: :jar, coins: 5 }], () => {
    expect send("cy", "teach hanno jar") == jar_lesson(:hanno, 9)
    expect verdict(send("cy", "copy")) == "Abdi reads #10 and brings a jar. You earn 7 coins."
    expect send("cy", "wall #10").starts_with("#10 was copied from #8 by cy, ")
  })
}

// ## Refusals and their advice

test "a lesson that can't be given is refused before any writing" {
  with_server(() => {
    connect("guest")
    expect send("guest", "teach hanno ox") == "Only a trader can do that. Type: join NAME"

    _ = join("ann")
    expect send("ann", "teach hanno ox") == "Hanno already knows that sign."
    expect send("ann", "teach hanno wheel")
      == "Nobody has drawn that yet. Type: picture wheel STROKES"
    expect send("ann", "teach hanno unicorn").starts_with("The warehouse has only: ox door ")
    for line in ["teach mago ox", "teach hanno"] {
      expect send("ann", line) == "Write it like this: teach CLERK GOOD"
    }
  })
}

test "a lesson that would spoil the door says what to teach first" {
  with_worn_jar([Seat { name: "cy", good: :door, clerk: :batnoam }], () => {
    expect send("cy", "draw {worn_door}").contains("Batnoam reads #9 and brings a door.")
    expect send("ann", "teach hanno jar")
      == "Hanno would then bring a jar instead of a door. Try first: teach hanno door"
    expect send("ann", "teach hanno door").ends_with("Hanno #10 beside a door, and pay 5 coins.")
    expect send("ann", "teach hanno jar") == jar_lesson(:hanno, 11)
  })
}

test "a trader with no coins is still told which lesson to try first" {
  with_worn_jar([Seat { name: "cy", good: :door, clerk: :batnoam }, Seat { name: "di" }], () => {
    expect send("cy", "draw b1-d1 b1-b4 d1-d4").contains("Batnoam reads #9 and brings a door.")
    expect send("di", "teach hanno jar")
      == "Hanno would then bring a jar instead of a door. Try first: teach hanno door"
    expect send("ann", "teach hanno door").ends_with("Hanno #10 beside a door, and pay 5 coins.")
  })
}

test "when each lesson would spoil another sign, a trader is told to place an order first" {
  orders = [
    (Seat { name: "bob", good: :jar, clerk: :hanno }, "a1-e1 e3-c5"),
    (Seat { name: "cy", good: :ox, clerk: :hanno }, "a2-d2 d3-d5"),
    (Seat { name: "di", good: :door, clerk: :batnoam }, "b1-e1 d1-d5"),
    (Seat { name: "ed", good: :jar, clerk: :hanno }, "a1-e1"),
  ]
  others = [Seat { name: "ann", coins: 5 }, Seat { name: "fay", good: :door }]
  with_traders(orders.map(order => order.0) + others, () => {
    for (seat, paths) in orders { expect send(seat.name, "draw {paths}").contains("You earn ") }
    expect send("ann", "teach abdi jar")
      == "Abdi would then bring a jar instead of a door. "
        + "Abdi needs a faithful order for a door first."
    expect send("ann", "teach abdi door")
      == "Abdi would then bring a door instead of an ox. "
        + "Abdi needs a faithful order for an ox first."

    expect verdict(send("fay", "copy #9")).starts_with("Abdi reads #11 and brings a door.")
    expect send("ann", "teach abdi jar").ends_with("Abdi #12 beside a jar, and pay 5 coins.")
  })
}

test "a lesson in a drawing that the door has too says to change one of them" {
  with_worn_jar([Seat { name: "cy", good: :door, clerk: :batnoam }], () => {
    expect send("cy", "draw {worn_jar}").contains("Batnoam reads #9 and brings a door.")
    expect send("ann", "teach hanno jar")
      == "Hanno would then bring a jar instead of a door. "
        + "They have the same sign, so change one first."
    expect coins_of("ann") == 10 and newest_sign("ann") == 9
  })
}

// ## While it's being written

test "a lesson is refused, for free, if the wall's drawing changes while it's being written" {
  with_worn_jar([Seat { name: "cy", good: :jar }], () => {
    replies = tasks.map(
      [("ann", "teach hanno jar"), ("cy", "draw b1-d1 b1-b3")],
      ((who, line)) => send(who, line),
    )
    expect replies[0]
      == "You write 3 strokes...\nThat sign has just changed. Look at it first: wall jar"
    expect verdict(replies[1]).starts_with("Abdi reads #9 and brings a jar.")
    expect coins_of("ann") == 10 and newest_sign("ann") == 9
    expect warnings_in(send("ann", "script"))
      == ["Batnoam can't read the sign for a jar.", "Hanno can't read the sign for a jar."]
  })
}

test "a lesson keeps its source if a faithful copy goes up while it's being written" {
  with_worn_jar([Seat { name: "cy", good: :jar }], () => {
    begin_writing("cy", "copy")
    expect send("ann", "teach hanno jar") == jar_lesson(:hanno, 10)
    expect verdict(finish_writing("cy")).starts_with("Abdi reads #9 and brings a jar.")
    expect send("ann", "wall jar").starts_with("#10 was copied from #8 by ann, ")
  })
}

test "a lesson that another trader has just given is refused when the writing ends" {
  with_worn_jar([], () => {
    sign_in("ann", on: "twin")
    begin_writing("ann", "teach hanno jar")
    expect send("twin", "copy").starts_with("You have only one pen")
    expect send("bob", "teach hanno jar")
      == "You write 3 strokes...\nHanno already knows that sign."
    expect finish_writing("ann") == "You show Hanno #9 beside a jar, and pay 5 coins."
    expect coins_of("ann") == 5 and coins_of("bob") == 10
  })
}

test "a lesson is refused if it has come to spoil another sign while it was being written" {
  with_worn_jar([Seat { name: "cy", good: :door, clerk: :batnoam }], () => {
    begin_writing("cy", "draw {worn_door}")
    expect send("ann", "teach hanno jar")
      == "You write 3 strokes...\n"
        + "Hanno would then bring a jar instead of a door. Try first: teach hanno door"
    expect coins_of("ann") == 10 and newest_sign("ann") == 9
  })
}

test "of lessons that are begun together, one is paid for at each counter, however slow the disk is" {
  lines = [("ann", Clerk.hanno), ("bob", :hanno), ("cy", :batnoam), ("di", :batnoam)]
  names: List<Name> = ["cy", "di"]
  with_worn_jar(names.map(name => Seat { name, coins: 10 }), () => {
    if each(false, true) { set_disk_fault(:slow(1s)) }
    replies =
      simulate(only: [], () => tasks.map(lines, ((who, clerk)) => send(who, "teach {clerk} jar")))
    for i, (who, _) in lines {
      expect coins_of(who) == if replies[i].ends_with("and pay 5 coins.") { 5 } else { 10 }
    }

    for title in ["Hanno", "Batnoam"] {
      expect replies.count(reply => reply.ends_with("{title} already knows that sign.")) == 1
    }

    expect newest_sign("ann") == 10 and send("ann", "script").ends_with("Letters: 1 of 6")
  })
}

// This runs many times, with a crash, a power loss or a bad disk at each step of the lesson.
test "whatever fails, a lesson is saved, learned and paid for together, and a confirmed one is kept" {
  set_time_limit(120s)
  with_worn_jar([Seat { name: "cy" }], () => {
    reply = simulate(() => send("ann", "teach hanno jar"))

    connect("later")
    coins = number_after(send("later", "resume ann ann"), "You have ")
    is_saved = newest_sign("later") == 9
    expect send("later", "clerk hanno").contains("#9") == is_saved
    expect coins == if is_saved { 5 } else { 10 }
    expect is_saved or not reply.contains("You show Hanno ")
  })
}
