// What a connection may send, and when it's closed.
import server/scenarios { checkpoint, send_sigterm, wait, write_bytes, write_bytes_until }
import ../main { with_server }
import ./players { connect, join, send }

with scenarios

// ## Lines

test "a stranger's protocol is cut off, but a player's typo is forgiven" {
  with_server(() => {
    connect("stranger")
    expect write_bytes("stranger", "HELO x\njoin ann\n", 1s).is_closed()

    expect join("ann").starts_with("resume ann ")
    expect send("ann", "hlep") == "That isn't a command. Type: help"
    expect send("ann", "quit") == "Farewell."
  })
}

test "a blank line gets just the prompt, even as the first, and a line may end in CR LF" {
  with_server(() => {
    connect("guest")
    for line in ["\n", "   \n"] {
      reply = write_bytes("guest", line, 1s)
      expect reply.bytes() == "> " and not reply.is_closed()
    }

    expect send("guest", "wall wheel\r") == "Nobody has drawn that yet. Type: picture wheel STROKES"
  })
}

test "a command that's written wrongly is told its form" {
  with_server(() => {
    connect("guest")
    for (line, form) in [
      ("try", "try copy -1, or try draw a1-c3-e1"),
      ("try wall", "try copy -1, or try draw a1-c3-e1"),
      ("redraw", "redraw GOOD STROKES"),
      ("wall ox door", "wall, or wall ox, or wall #12"),
      ("clerk mago", "clerk abdi, or clerk batnoam, or clerk hanno"),
    ] {
      expect send("guest", line) == "Write it like this: {form}"
    }

    expect send("guest", "join a") == "A name is 2 to 10 letters from a to z."
  })
}

test "a line may have 512 bytes, and a longer one closes the connection" {
  with_server(() => {
    _ = join("ann")
    expect send("ann", "errand".pad_end(512)).starts_with("A customer wants ")
    reply = write_bytes("ann", "errand".pad_end(513) + "\n", 1s)
    expect reply.is_closed() and reply.bytes() == "That line is too long.\n"
  })
}

// ## Time limits

test "a connection is closed after half an hour of silence, and no sooner" {
  with_server(() => {
    if each(true, false) { _ = join("ann") } else { connect("ann") }
    wait(30m - 5s, jumps: 2)
    expect not write_bytes("ann", "", 1s).is_closed()

    goodbye = write_bytes_until("ann", "", 10s, so_far => so_far.is_closed())
    expect goodbye.is_closed() and goodbye.bytes() == "\nYou doze off, and are shown to the gate.\n"
  })
}

test "a player who keeps talking can stay for longer than that" {
  with_server(() => {
    _ = join("ann")
    for _ in 0..3 {
      wait(29m, jumps: 2)
      expect send("ann", "errand").starts_with("A customer wants ")
    }
  })
}

test "a line that has been begun has to be finished in five minutes" {
  with_server(() => {
    _ = join("ann")
    _ = write_bytes("ann", "wa", 1s)
    wait(5m - 5s)
    expect not write_bytes("ann", "l", 1s).is_closed()
    expect write_bytes_until("ann", "", 10s, so_far => so_far.is_closed()).is_closed()
  })
}

test "a shutdown doesn't wait for an idle player" {
  with_server(() => {
    _ = join("ann")
    since = checkpoint()
    send_sigterm()
    expect since.exit_codes() == [0]
    expect checkpoint().at - since.at < 1000
  })
}
