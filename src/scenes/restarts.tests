// What a town keeps through a crash, a power loss or a restart.
import server/scenarios { close, send_sigterm, start }
import ../drawings
import ../helpers { drawn, new_ox, new_town }
import ../main { redrawers, saved_memories, Seat, stop_gently_or_not, with_server, with_traders }
import ./players { connect, join, number_after, send, sign_in, verdict }

with scenarios

// This runs many times, with a crash, a power loss or a bad disk at each step of the order.
test "whatever fails, a sign and its pay are saved together, and a confirmed one is kept" {
  set_time_limit(120s)
  with_server(() => {
    resume = join("ann")
    offer = number_after(send("ann", "errand"), "to earn ")
    reply = simulate(() => send("ann", "copy"))

    connect("later")
    coins = number_after(send("later", resume), "You have ")
    is_saved = send("later", "wall").contains("#7")
    expect coins == if is_saved { offer } else { 0 }
    expect is_saved or not reply.contains("You earn ")
  })
}

test "a tie goes to the newer example, before a restart and after it" {
  tie = "a1-e1 a2-e2 b1-b5"
  for id in 1..=2 {
    expect drawings.likeness(drawn(tie), new_town().sign(id).drawing) == 57
  }

  with_traders([Seat { name: "ann", clerk: :hanno }, Seat { name: "bob", clerk: :hanno }], () => {
    expect verdict(send("ann", "draw {tie}")).starts_with("Hanno reads #7 and brings a door.")
    close("bob")
    stop_gently_or_not()
    start([])
    sign_in("bob")
    expect verdict(send("bob", "draw {tie}")).starts_with("Hanno reads #8 and brings a door.")
  })
}

test "a restart leaves the wall and every memory just as they were" {
  with_traders(redrawers(["ann"]), () => {
    for _ in 0..10 { _ = send("ann", "copy -1") }
    expect send("ann", "redraw ox {new_ox}").contains("You show the clerks #17 ")
    wall = send("ann", "wall")
    stop_gently_or_not()
    memories = saved_memories()
    expect memories.all(memory => memory.examples[0].sign == 17)

    start([])
    connect("later")
    expect send("later", "wall") == wall
    send_sigterm()
    expect saved_memories() == memories
  })
}
