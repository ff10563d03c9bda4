// Withdrawals.
import tasks
import server/scenarios { checkpoint, close, send_sigterm, set_disk_fault, start }
import ../helpers { diamond, new_ox, numbers_in, warnings_in, wheel, worn_jar }
import ../main {
  copyists, edit_saved_town, redrawers, Seat, stop_gently_or_not, with_traders, with_worn_jar,
}
import ../state
import ./players {
  begin_writing, coins_of, connect, finish_writing, jar_lesson, number_after, pages, send, sign_in,
  verdict,
}

with scenarios

const eight_withdrawn = "Abdi forgets #8. The wall has #7 for a jar."

// ## What a withdrawal changes

test "a withdrawal takes a careless copy off the wall at once, and lasts through a restart" {
  with_worn_jar([], () => {
    (errand, page, before) = (send("ann", "errand"), send("ann", "wall #8"), pages("ann"))
    expect warnings_in(before[0]) == [
      "Batnoam would bring a door instead of a jar.",
      "Hanno would bring a door instead of a jar.",
    ]

    since = checkpoint()
    expect send("ann", "withdraw #8") == eight_withdrawn
    expect checkpoint().at - since.at < 1000
    expect coins_of("ann") == 10 and send("ann", "errand") == errand
    expect numbers_in(send("ann", "clerk abdi")) == [1, 2, 3, 7, 5, 6]

    after = pages("ann")
    expect warnings_in(after[0]) == [] and after[0].ends_with("\nLetters: 1 of 6")
    expect after[1] == before[1] and after[3..] == before[3..]
    expect send("ann", "wall #8") == page

    stop_gently_or_not()
    start([])
    connect("later")
    expect pages("later") == after
  })
}

test "a lesson can be withdrawn, and its coins don't come back" {
  with_worn_jar([], () => {
    expect send("ann", "teach hanno jar") == jar_lesson(:hanno, 9)
    expect send("ann", "withdraw #9") == "Hanno forgets #9. The wall has #8 for a jar."
    expect coins_of("ann") == 5
    expect numbers_in(send("ann", "clerk hanno")) == [1, 2, 3, 4, 5, 6]
  })
}

test "a withdrawal can part two goods that have the same sign" {
  with_worn_jar([Seat { name: "cy", good: :door, clerk: :batnoam }], () => {
    expect send("cy", "draw {worn_jar}").contains("Batnoam reads #9 and brings a door.")
    expect send("ann", "teach hanno jar")
      == "Hanno would then bring a jar instead of a door. "
        + "They have the same sign, so change one first."
    expect send("cy", "withdraw #9") == "Batnoam forgets #9. The wall has #2 for a door."
    expect send("ann", "teach hanno jar") == jar_lesson(:hanno, 10)
  })
}

test "a trader who withdraws the sign that was shown with their errand still copies it" {
  with_worn_jar([Seat { name: "cy", good: :jar, coins: 5 }], () => {
    expect send("cy", "teach hanno jar") == jar_lesson(:hanno, 9)
    expect send("cy", "errand").contains("The wall has #9:")
    expect send("cy", "withdraw #9") == "Hanno forgets #9. The wall has #8 for a jar."
    expect verdict(send("cy", "copy")) == "Abdi reads #10 and brings a jar. You earn 7 coins."
    expect send("cy", "wall #10").starts_with("#10 was copied from #9 by cy, ")
  })
}

// ## What has to stay

test "only a sign's author can withdraw it, and only while it's a copy that's remembered" {
  with_worn_jar([], () => {
    before = pages("ann")
    connect("guest")
    expect send("guest", each("withdraw #8", "withdraw #99"))
      == "Only a trader can do that. Type: join NAME"
    expect send("bob", "withdraw #8") == "That sign isn't yours."
    expect send("ann", "withdraw #4") == "That sign isn't yours."
    expect send("ann", "withdraw #99") == "There's no sign with that number."
    for line in ["withdraw", "withdraw 8", "withdraw #7 #8"] {
      expect send("ann", line) == "Write it like this: withdraw #12"
    }

    expect pages("ann") == before
    expect send("ann", "picture wheel {wheel}").contains("the clerks #9 ")
    expect send("ann", "withdraw #9") == "A first picture can't be withdrawn."
    expect send("ann", "withdraw #8") == eight_withdrawn
    expect send("ann", "withdraw #8") == "No clerk remembers that sign."
  })
}

test "Abdi's only jar can't be withdrawn until he has learned another" {
  with_worn_jar([Seat { name: "cy", good: :jar }], () => {
    expect send("bob", "withdraw #7") == "Abdi forgets #7. The wall has #8 for a jar."
    before = pages("ann")
    expect send("ann", "withdraw #8")
      == "That's all that Abdi knows of a jar, so it stays until they learn another."
    expect pages("ann") == before and numbers_in(before[2]) == [1, 2, 3, 8, 5, 6]

    expect verdict(send("cy", "copy")) == "Abdi reads #9 and brings a jar. You earn 7 coins."
    expect send("ann", "withdraw #8") == "Abdi forgets #8. The wall has #9 for a jar."
  })
}

test "a redraw's line keeps the wall when all its copyists withdraw" {
  with_traders(copyists() + redrawers(["ann"]), () => {
    expect send("ann", "redraw ox {new_ox}").contains("You show the clerks #7 beside an ox")
    for seat in copyists() {
      expect send(seat.name, "copy #7").contains("You earn 5 coins.")
    }

    replies = List.filled_by(12, i => send(copyists()[i].name, "withdraw #{8 + i}"))
    for i, seat in copyists() {
      clerk = seat.clerk.title
      expect replies[i]
        == if i is 1 | 5 | 11 {
          "That's all that {clerk} knows of an ox, so it stays until they learn another."
        } else {
          "{clerk} forgets #{8 + i}. The wall has #19 for an ox."
        }
    }

    expect send("ann", "errand").contains("The wall has #19:")
    expect send("ann", "picture ox {diamond}").starts_with("There's a sign for that.")
  })
}

test "a town that was saved with one ox left opens as it was, and keeps that ox" {
  with_traders(copyists(), () => {
    for seat in copyists() { expect send(seat.name, "copy").contains("You earn ") }
    close("hannof")
    send_sigterm()
    edit_saved_town(town => {
      for id in 7..18 { state.force_out(edit town, id) }
    })

    start([])
    sign_in("hannof")
    expect send("hannof", "withdraw #18")
      == "That's the last sign in its line that any clerk remembers, "
        + "so it stays until they learn another."
    expect pages("hannof")[2..].map(page => numbers_in(page))
      == [[2, 3, 4, 5, 6], [2, 3, 4, 5, 6], [18, 2, 3, 4, 5, 6]]
    expect send("hannof", "wall ox").starts_with("#18 was copied from #1 ")
  })
}

// ## While something else is going on

test "a sign that's withdrawn while it's being copied is still that copy's source" {
  with_worn_jar([Seat { name: "cy", good: :jar }], () => {
    begin_writing("cy", "copy")
    expect send("ann", "withdraw #8") == eight_withdrawn
    expect verdict(finish_writing("cy")) == "Abdi reads #9 and brings a jar. You earn 7 coins."
    expect coins_of("cy") == 7
    expect send("cy", "wall jar").starts_with("#9 was copied from #8 by cy, ")
  })
}

test "a lesson is refused, for free, if its drawing is withdrawn while it's being written" {
  with_worn_jar([], () => {
    begin_writing("bob", "teach hanno jar")
    expect send("ann", "withdraw #8") == eight_withdrawn
    expect finish_writing("bob") == "That sign has just changed. Look at it first: wall jar"
    expect coins_of("bob") == 10
  })
}

test "a trader can't withdraw while their pen is in use, and a withdrawal doesn't keep it" {
  with_worn_jar([], () => {
    sign_in("ann", on: "twin")
    begin_writing("ann", "copy")
    expect send("twin", each("withdraw #8", "withdraw #7", "withdraw #99"))
      == "You have only one pen, and you're writing with it on another connection."
    expect finish_writing("ann").contains("You earn ")
    expect send("twin", "withdraw #7") == "That sign isn't yours."
    expect send("twin", "withdraw #8") == eight_withdrawn
    expect send("ann", "copy").contains("You earn ")
  })
}

test "of withdrawals that are sent together, all but the last go through, however slow the disk is" {
  set_time_limit(120s)
  seats = copyists().filter(seat => seat.clerk == :hanno)
  with_traders(seats + redrawers(["ann"]), () => {
    for seat in seats { expect send(seat.name, "copy").contains("You earn ") }
    for i in 0..3 {
      expect send(seats[i].name, "withdraw #{7 + i}").starts_with("Hanno forgets ")
    }

    if each(false, true) { set_disk_fault(:slow(1s)) }
    replies = simulate(
      only: [],
      () => tasks.map_index(3, i => send(seats[3 + i].name, "withdraw #{10 + i}")),
    )

    kept = replies.find_where(reply => reply.starts_with("That's all that Hanno knows of an ox, "))
      else panic("none was refused: {replies}")
    expect replies.count(reply => reply.starts_with("Hanno forgets ")) == 2
    expect send("ann", "errand").contains("The wall has #{10 + kept}:")
  })
}

// This runs many times, with a crash, a power loss or a bad disk at each step of the withdrawal.
test "whatever fails, a withdrawal takes its one example or none, and a confirmed one is kept" {
  set_time_limit(120s)
  with_worn_jar([], () => {
    before = pages("ann")
    reply = simulate(() => send("ann", "withdraw #8"))

    connect("later")
    expect number_after(send("later", "resume ann ann"), "You have ") == 10
    after = pages("later")
    is_saved = after[2] != before[2]
    expect numbers_in(after[2]) == if is_saved { [1, 2, 3, 7, 5, 6] } else { [1, 2, 3, 8, 7, 5, 6] }
    expect after[1] == before[1] and after[3..] == before[3..]
    expect is_saved or not reply.contains("Abdi forgets ")
  })
}
