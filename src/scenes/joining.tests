// Names and seals: who can sign in, and who gets to see a seal.
import codec
import sha256
import tasks
import server/scenarios {
  checkpoint, count_writes_containing, power_loss, set_disk_fault, start, wait, write_bytes,
  write_bytes_until,
}
import ../helpers { wheel }
import ../main { with_server }
import ./players { connect, join, send }

with scenarios

// ## Names

test "when several players ask for a name at once, one gets it" {
  with_server(() => {
    for i in 0..3 { connect("client-{i}") }
    replies = simulate(only: [], () => tasks.map_index(3, i => send("client-{i}", "join ann")))
    expect replies.count(reply => reply.starts_with("Welcome, ann.")) == 1
    expect replies.count(reply => reply.starts_with("That name is taken.")) == 2
  })
}

test "an address may try to join 200 times an hour, on however many connections" {
  with_server(() => {
    resume = join("ann")
    connect("pest")
    tries =
      write_bytes_until("pest", "join ann\n".repeat(198) + "quit\n", 20s, it => it.is_closed())
    expect tries.bytes().utf8_lossy().count("That name is taken.") == 198
    expect join("bo").starts_with("resume bo ")

    connect("cy")
    expect send("cy", "join cy").starts_with("Too many traders have joined from your address.")
    expect send("cy", resume).starts_with("Welcome back, ann.")

    wait(59m, jumps: 2)
    connect("di")
    expect send("di", "join di").starts_with("Too many traders have joined from your address.")
    wait(10m, jumps: 2)
    expect send("di", "join di").starts_with("Welcome, di.")
  })
}

// ## Coming back

test "a trader comes back with their seal, even after a power failure" {
  with_server(() => {
    resume = join("ann")
    power_loss()
    start([])
    connect("later")
    expect send("later", "join ann").starts_with("That name is taken.")
    expect send("later", resume).starts_with("Welcome back, ann.")
    expect send("later", "join bo").starts_with("You're already trading.")
  })
}

test "another trader's seal is refused, and closes the connection" {
  with_server(() => {
    _ = join("ann")
    stolen = join("bo").replace(" bo ", " ann ")
    connect("thief")
    reply = write_bytes("thief", "{stolen}\nhelp\n", 1s)
    expect reply.bytes() == "That name and seal don't match.\n"
    expect reply.is_closed()
  })
}

test "a seal has to be whole, and for a name that has joined" {
  with_server(() => {
    resume = join("ann")
    connect("thief")
    line = each(resume.first_bytes(resume.size - 1), resume + "0", resume.replace(" ann ", " bo "))
    reply = write_bytes("thief", "{line}\ncopy\n", 1s)
    expect reply.bytes() == "That name and seal don't match.\n" and reply.is_closed()
  })
}

// ## Keeping a seal secret

// Every command and most refusals, as a guest and then as another trader might try them on Ann.
const prying: List<Text> = [
  "help",
  "wall",
  "wall ox",
  "wall #7",
  "wall #8",
  "wall #99",
  "news",
  "script",
  "clerk abdi",
  "clerk ann",
  "sketch a1-e5",
  "errand",
  "copy",
  "join ann",
  "resume ann",
  "join bo",
  "join ann",
  "resume ann 0",
  "try copy",
  "copy #8",
  "copy -9",
  "teach hanno ox",
  "withdraw #7",
  "picture wheel a1-e1-e3-a3-a5-e5",
  "redraw wheel a1-e1-e3-a3-a5-e5",
  "picture hook {wheel}",
  "copy",
  "news",
  "wall",
  "quit",
]

// Whether a text has any eight digits in a row from a seal, or from its hash.
fn has_part_of(text: Str, seal: Str) -> Bool {
  ["{seal}", codec.hex(sha256.sha256(seal))].any(secret => {
    any at in 0..=secret.size - 8 { text.lower_ascii().contains(secret[at..at + 8]) }
  })
}

test "nobody else is sent any part of a trader's seal" {
  with_server(() => {
    resume = join("ann")
    seal = resume.last_bytes(32)
    expect has_part_of(resume, seal)
    _ = send("ann", "copy")
    _ = send("ann", "picture wheel {wheel}")
    connect("twin")
    expect send("twin", resume).starts_with("Welcome back, ann.")

    connect("spy")
    for line in prying { expect not has_part_of(send("spy", line), seal) }
    connect("thief")
    expect send("thief", "resume ann {seal[..31]}x") == "That name and seal don't match."
  })
}

test "a seal is shown once, and is never logged or saved" {
  with_server(() => {
    since = checkpoint()
    resume = join("ann")
    seal = resume.last_bytes(32)
    for line in ["errand", "copy", "news", resume, "join ann", seal] {
      expect not has_part_of(send("ann", line), seal)
    }

    set_disk_fault(:full)
    connect("twin")
    expect not has_part_of(send("twin", resume), seal)
    expect send("twin", "copy").ends_with("Try again later.")
    set_disk_fault(:ok)
    connect("thief")
    expect send("thief", "resume bo {seal}") == "That name and seal don't match."

    wait(10s)
    expect since.places_reached("the store failed") == [:log] and since.places_reached(seal) == []
    expect count_writes_containing("ann") > 0 and count_writes_containing(seal) == 0
  })
}
