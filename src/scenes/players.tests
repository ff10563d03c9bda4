// What a player does in a scene, and how a test reads what they're told.
import server/scenarios { wait, write_bytes, write_bytes_until }
import ../clerks { Clerk }
import ../goods { Good }
import ../traders { Errand }

// ## Talking to the server

// Sends a line on the named connection, and returns all that arrives before the next prompt.
pub fn send(connection: Str, line: Str) -> Text { reply_to(connection, "{line}\n") }

fn reply_to(connection: Str, text: Str) -> Text {
  reply = write_bytes_until(connection, text, 20s, so_far => so_far.bytes().ends_with("\n> "))
  reply.bytes().utf8_lossy().trim_suffix("> ").trim_end()
}

// Opens the named connection, and reads past the welcome. After `simulate`, the simulator may start
// the connection's task seconds late, so this waits as long as for any reply.
pub fn connect(connection: Str) {
  expect reply_to(connection, "").starts_with("FROM OX TO LETTER\n")
}

// Joins on a connection of the same name, and returns the line that signs in again.
pub fn join(name: Str) -> Text {
  connect(name)
  send(name, "join {name}").lines()[1].trim()
}

// Signs in a trader who was seated, on a new connection. That has their name, unless `on` names it.
pub fn sign_in(name: Str, on: Str? = none) {
  connection = on else name
  connect(connection)
  expect send(connection, "resume {name} {name}").starts_with("Welcome back, {name}.")
}

// Sends a line that makes a sign, and returns a second later, while it's still being written.
pub fn begin_writing(connection: Str, line: Str) {
  expect write_bytes(connection, "{line}\n", 1s).bytes().starts_with("You write ")
  wait(900ms)
}

// Waits for the rest of the reply.
pub fn finish_writing(connection: Str) -> Text { reply_to(connection, "") }

// All that a connection is sent from now until it's closed.
pub fn last_words(connection: Str) -> Text {
  write_bytes_until(connection, "", 20s, so_far => so_far.is_closed()).bytes().utf8_lossy()
}

// ## Reading a reply

// The number that follows `label` in a reply.
pub fn number_after(reply: Str, label: Str) -> Int {
  rest = reply.cut_text(label).1 else panic("no '{label}' in: {reply}")
  rest[..rest.skip(0, ascii_set("0123456789"))].to_int() else panic("no number in: {reply}")
}

// The strokes that a reply lists beside its first drawing, each as two pegs, such as "a1-c3".
pub fn listed_strokes(reply: Str) -> List<Text> {
  rest = reply.cut_text("    a b c d e\n").1 else panic("no drawing in: {reply}")
  legend = rest.lines().first_items(9).filter(line => line.contains(": "))
  legend.map(line => "{line.last_bytes(5)}")
}

// What the trader hears from the clerk, between the writing and the next errand.
pub fn verdict(reply: Str) -> Text {
  reply.lines().first_where(line => line.contains(" reads #")) else panic("no reading in: {reply}")
}

// The errand that a reply shows.
pub fn errand_in(reply: Str) -> Errand {
  for good in Good.all {
    for clerk in Clerk.all {
      if reply.contains("A customer wants {good.phrase}, and {clerk.title} is at the counter.") {
        return Errand { good, clerk }
      }
    }
  }

  panic("no errand in: {reply}")
}

// ## Looking things up

pub fn coins_of(connection: Str) -> Int { number_after(send(connection, "errand"), "You have ") }

pub fn newest_sign(connection: Str) -> Int {
  signs = send(connection, "news").lines().filter(line => line.starts_with("  #"))
  number_after(signs[signs.size - 1], "#")
}

// Watches the wall until a sign is there, and returns its page.
pub fn wait_for_sign(connection: Str, id: Int) -> Text {
  for _ in 0..300 {
    page = send(connection, "wall #{id}")
    if page.starts_with("#{id} ") { return page }
  }

  panic("#{id} never went up")
}

// The script, the news and the three clerks' pages, in that order.
pub fn pages(connection: Str) -> List<Text> {
  ["script", "news", "clerk abdi", "clerk batnoam", "clerk hanno"].map(
    line => send(connection, line)
  )
}

// ## Replies that several scenes expect

// The reply to a lesson in the worn jar that's accepted as this sign.
pub fn jar_lesson(clerk: Clerk, id: Int) -> Text {
  "You write 3 strokes...\nYou show {clerk.title} #{id} beside a jar, and pay 5 coins."
}
