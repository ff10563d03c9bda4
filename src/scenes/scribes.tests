// When the scribes work.
import server/scenarios { checkpoint, send_sigterm, set_disk_fault, wait }
import ../main { with_scribes }
import ./players { connect, join, listed_strokes, send, wait_for_sign }

with scenarios

test "the scribes work only while someone is in town" {
  with_scribes(() => {
    connect("lurker")  // Connecting isn't enough, until they send a command.
    wait(2m)
    connect("guest")
    expect send("guest", "wall #7") == "There's no sign with that number."
    wait(25s)
    expect send("guest", "wall #7").starts_with("#7 was copied from #")
    _ = send("guest", "quit")

    wait(2m)
    connect("later")
    expect send("later", "wall #10") == "There's no sign with that number."
  })
}

test "a scribe's sign goes up only after a rest, and a second for each stroke" {
  with_scribes(() => {
    since = checkpoint()
    connect("guest")
    for id in 7..=9 {
      count = listed_strokes(wait_for_sign("guest", id)).size
      expect count >= 4 and (checkpoint().at - since.at) / 1000 == 15 + count
    }
  })
}

test "the scribes carry on after the disk was full, and don't hold up a shutdown" {
  with_scribes(() => {
    _ = join("ann")
    set_disk_fault(:full)
    wait(30s)
    expect send("ann", "copy").ends_with("so nothing was done. Try again later.")
    set_disk_fault(:ok)
    wait(50s)
    expect send("ann", "wall #7").starts_with("#7 was copied from #")

    since = checkpoint()
    send_sigterm()
    expect since.exit_codes() == [0]
    expect checkpoint().at - since.at < 1000
  })
}
