// Checks the built server on real sockets and a real disk: a crowd that trades and withdraws at
// once, the fullest wall, the longest line, and a kill. It runs in an empty folder, with PROGRAM
// and PORT set.
import exec
import net
import settings

const crowd_size = 150

// A picture for each good that the founders left undrawn.
const pictures: List<Text> = [
  "basket a4-b5-d5-e4-a4 b4-b2-d2-d4",
  "camel a1-b1-b3-c2-d3-e3-e5 b3-b5",
  "fence a2-e2 a4-e4 a1-a5 c1-c5 e1-e5",
  "hook b1-d1 c1-c4-b5-a4-a3",
  "needle a5-d2-d1-e1-e2-d2 d2-b2",
  "snake a1-e1-e3-a3-a5-e5",
  "staff d5-d2-c1-b2-b3 c5-e5",
  "sword e1-a5 a3-c5 b3-d1-e1-e2-c4",
  "wheel a3-c1-e3-c5-a3 a3-e3 c1-c5",
  "window a1-e1-e5-a5-a1 a1-e5 e1-a5",
]

// Reads up to the next prompt, or until the server closes the connection.
fn reply(client: net.Conn) -> Text {
  var bytes = List<u8>()
  while not bytes.ends_with("\n> ") { bytes.extend(client.next() else break) }
  bytes.utf8_lossy()
}

fn tell(client: net.Conn, line: Str) { client.add("{line}\n".bytes) }

fn ask(client: net.Conn, line: Str) -> Text {
  tell(client, line)
  reply(client)
}

fn must_contain(text: Str, part: Str) {
  if not text.contains(part) { panic("expected '{part}' in: {text}") }
}

fn connect(port: net.Port) -> net.Conn {
  client = net.connect("127.0.0.1", port)
  must_contain(reply(client), "FROM OX TO LETTER")
  client
}

fn start_server(port: net.Port) -> exec.Child {
  program = Env.get("PROGRAM") else panic("PROGRAM isn't set")
  command = exec.any_program(program, ["--listen", "127.0.0.1:{port}", "--no-scribes"])
  :started(server) = exec.start(command, exec.Start { output: :pipe, error: :inherit })
    else panic("the server didn't start")
  if Exec.stream(server, :output)?.next() is none { panic("the server didn't start") }
  server
}

// The first sign that a reply names, such as "#12".
fn first_sign(text: Str) -> Text {
  text.words().first_where(word => word.starts_with("#")) else panic("no sign in: {text}")
}

// The words on the clerks' pages, which include each sign that they remember.
fn remembered(client: net.Conn) -> List<Text> {
  ["abdi", "batnoam", "hanno"].flat_map(clerk => {
    ask(client, "clerk {clerk}").words().map(word => "{word}")
  })
}

// Each client withdraws their own copy, all at once.
fn withdraw_all(clients: [net.Conn], signs: [Text]) {
  before = remembered(clients[0])
  for i, client in clients { tell(client, "withdraw {signs[i]}") }
  replies = clients.map(client => reply(client))
  after = remembered(clients[0])
  for i, sign in signs {
    expected: Text = if after.has(sign) {
      "That's all that "
    } else if before.has(sign) {
      " forgets {sign}. "
    } else {
      "No clerk remembers that sign."
    }

    must_contain(replies[i], expected)
  }
}

fn main() {
  port = settings.port("PORT") else panic("PORT isn't set")
  server = start_server(port)
  var clients = List<net.Conn>(), resumes = List<Text>()
  for i in 0..crowd_size {
    client = connect(port)
    name = "trader{Char(u8('a' + i / 26))}{Char(u8('a' + i % 26))}"
    resumes.push(ask(client, "join {name}").lines()[1])
    clients.push(client)
  }

  for i, client in clients {
    tell(client, if pictures.get(i) is some(picture) { "picture {picture}" } else { "copy" })
  }

  var copies = List<Text>()
  for i, client in clients {
    outcome = reply(client)
    must_contain(outcome, if i < pictures.size { "You show the clerks" } else { "You earn" })
    if i >= pictures.size { copies.push(first_sign(outcome)) }
  }

  withdraw_all(clients[pictures.size..], copies)

  wall = ask(clients[0], "wall")
  if wall.contains("Not yet drawn") or wall.lines().any(line => line.size > 80) {
    panic("bad wall: {wall}")
  }

  script = ask(clients[0], "script")
  must_contain(script, "\nLetters: 0 of 16\n")
  if script.lines().any(line => line.size > 80) { panic("bad script: {script}") }
  must_contain(ask(clients[0], "teach hanno window"), "Hanno already knows that sign.")

  must_contain(ask(clients[0], "sketch a1{"-b1-a1".repeat(83)}".pad_end(512)), "1: a1-b1")
  must_contain(ask(clients[0], "withdraw #{"9".repeat(502)}"), "There's no sign with that number.")
  must_contain(ask(clients[1], "x".repeat(513)), "That line is too long.")

  news = ask(clients[0], "news")
  must_contain(news, "#{6 + crowd_size} ")
  _ = exec.stop(server, :kill, 10s)

  restarted = start_server(port)
  returning = connect(port)
  must_contain(ask(returning, resumes[0]), "Welcome back")
  must_contain(ask(returning, "wall"), wall)
  must_contain(ask(returning, "script"), script)
  must_contain(ask(returning, "news"), news)
  if exec.stop(restarted, :term, 10s) is not :exited(0) { panic("the server didn't stop cleanly") }
}
