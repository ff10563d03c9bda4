// Every sign takes time and a pen, however it's made.
import tasks
import server/scenarios {
  checkpoint, close, send_sigterm, start, wait, write_bytes, write_bytes_until,
}
import ../goods { Good }
import ../helpers { hornless_ox, new_ox, wheel }
import ../main { with_server }
import ./players {
  connect, join, last_words, listed_strokes, newest_sign, number_after, send, wait_for_sign,
}

with scenarios

// Has a trader copy faithfully until they can pay for a redraw, and then leave a stroke out, so
// that the newest sign is one that two clerks haven't seen.
fn prepare_to_write(connection: Str) {
  while number_after(send(connection, "copy"), "You have ") < 20 {}
  expect send(connection, "copy -1").contains("You earn ")
}

// The commands that make a sign.
type Writing = copying | drawing | picturing | redrawing | teaching

// A line that the trader on this connection could send now, once they've prepared to write.
fn Writing.line(self, connection: Str) -> Text {
  match self {
    :copying => "copy"
    :drawing => "draw {listed_strokes(send(connection, "errand")).join(" ")}"
    :picturing => "picture wheel {wheel}"
    :redrawing => "redraw ox a2-e2 a4-e4 a1-a5 c1-c5 e1-e5"
    :teaching => {
      page = send(connection, "wall #{newest_sign(connection)}")
      good = Good.all.first_where(it => page.contains(it.phrase + ".")) else panic("it has a good")
      "teach {if page.contains("Abdi brought") { "hanno" } else { "abdi" }} {good}"
    }
  }
}

// ## A second for each stroke

test "each stroke takes a second" {
  with_server(() => {
    _ = join("ann")
    since = checkpoint()
    reply = send("ann", each("copy", "copy -1", "copy -1 -2 -3"))
    expect (checkpoint().at - since.at) / 1000 == number_after(reply, "You write ")
  })
}

test "however a trader makes a sign, it goes up only after a second for each stroke" {
  with_server(() => {
    _ = join("ann")
    prepare_to_write("ann")
    connect("guest")
    id = newest_sign("guest") + 1
    line = each(Writing.all).line("ann")

    since = checkpoint()
    _ = write_bytes("ann", "{line}\n", 1s)
    count = listed_strokes(wait_for_sign("guest", id)).size
    expect count >= 4 and (checkpoint().at - since.at) / 1000 == count
  })
}

test "lines that are sent together are written one after another" {
  with_server(() => {
    _ = join("ann")
    since = checkpoint()
    replies = write_bytes_until("ann", "copy\ncopy\nquit\n", 30s, so_far => so_far.is_closed())
    counts = replies.bytes()
      .utf8_lossy()
      .split_text("You write ")
      .list()[1..]
      .map(reply => number_after(reply, ""))
    expect counts.size == 2 and (checkpoint().at - since.at) / 1000 == counts.sum()
  })
}

test "a picture, a redraw or a copy that can't be made is refused before any writing" {
  (line, refusal) = each(
    ("picture wheel a3-c1-e3-c5-a3", "That needs 5 to 9 strokes."),
    ("picture wheel {hornless_ox}", "That's too like a sign for an ox."),
    ("redraw ox {new_ox}", "That costs 20 coins, which is more than you have."),
    ("copy #1 #2", "A copy is made from just one sign."),
  )
  with_server(() => {
    _ = join("ann")
    since = checkpoint()
    expect send("ann", line) == refusal
    expect checkpoint().at - since.at < 1000
    expect send("ann", "wall #7") == "There's no sign with that number."
  })
}

// ## One pen

test "a trader on several connections writes one sign at a time, but others needn't wait" {
  with_server(() => {
    resume = join("ann")
    _ = join("bo")
    connect("twin")
    _ = send("twin", resume)
    replies = simulate(only: [], () => tasks.map(["ann", "twin", "bo"], who => send(who, "copy")))
    expect replies[..2].count(reply => reply.starts_with("You have only one pen")) == 1
    expect replies[..2].count(reply => reply.contains("You earn ")) == 1
    expect replies[2].contains("You earn ")
  })
}

test "while a trader writes any sign, they can't begin another on a second connection" {
  with_server(() => {
    resume = join("ann")
    prepare_to_write("ann")
    connect("twin")
    _ = send("twin", resume)
    id = newest_sign("twin") + 1
    first = each(Writing.all).line("ann")
    seconds = Writing.all.map(writing => writing.line("twin"))

    count = number_after(write_bytes("ann", "{first}\n", 1s).bytes().utf8_lossy(), "You write ")
    wait(1s * (count - 1))
    for second in seconds {
      expect send("twin", second).starts_with("You have only one pen")
    }

    wait(20s)
    expect newest_sign("twin") == id
    _ = send("twin", "errand")
    expect send("twin", "copy").starts_with("You write ")
  })
}

test "a trader who is cut off while writing gets their pen back" {
  with_server(() => {
    resume = join("ann")
    expect write_bytes("ann", "copy\n", 1s).bytes().starts_with("You write ")
    close("ann")
    wait(10s)
    connect("later")
    _ = send("later", resume)
    expect send("later", "copy").contains("You earn ")
  })
}

// ## A shutdown during the writing

test "a sign that a shutdown cuts short isn't saved" {
  with_server(() => {
    _ = join("ann")
    prepare_to_write("ann")
    id = newest_sign("ann")
    line = each(Writing.all).line("ann")
    expect write_bytes("ann", "{line}\n", 1s).bytes().starts_with("You write ")
    send_sigterm()

    start([])
    connect("later")
    expect newest_sign("later") == id
  })
}

test "a trader whose sign is cut short is told that the market is closing" {
  with_server(() => {
    _ = join("ann")
    expect write_bytes("ann", "copy\n", 1s).bytes().starts_with("You write ")
    send_sigterm()
    expect last_words("ann") == "\nThe market is closing.\n"
  })
}

test "whenever a shutdown comes, a writer hears of any sign that's saved, and then a goodbye" {
  set_time_limit(120s)
  with_server(() => {
    _ = join("ann")
    prepare_to_write("ann")
    id = newest_sign("ann") + 1
    line = each(Writing.all).line("ann")
    expect write_bytes("ann", "{line}\n", 1s).bytes().starts_with("You write ")
    wait(1s * each(0..10))
    send_sigterm()
    heard = last_words("ann")
    expect heard.ends_with("\nThe market is closing.\n")

    start([])
    connect("later")
    expect (newest_sign("later") == id) == heard.contains("#{id} ")
  })
}
