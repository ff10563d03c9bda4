// The pages that anyone may look at.
import server/scenarios
import ../helpers { wheel, worn_jar }
import ../main { Seat, with_server, with_worn_jar }
import ./players { connect, join, send }

with scenarios

test "anyone can sketch a few strokes" {
  with_server(() => {
    connect("guest")
    expect send("guest", "sketch e1-a1").lines()[1] == "  1 ---------     111111111     1: a1-e1"
    expect send("guest", "sketch") == "That needs 1 to 9 strokes."
    expect send("guest", "sketch a1-b2-c1-d2-e1-e5-d4-c5-b4-a5-a1") == "That needs 1 to 9 strokes."
  })
}

test "a new town shows its founders' pictures to anyone" {
  with_server(() => {
    connect("guest")
    wall = send("guest", "wall")
    expect wall.contains("  ox           uncopied     door         uncopied     fish ")
    expect wall.contains("Not yet drawn: basket camel ")
    expect send("guest", "clerk Abdi").starts_with("Abdi remembers the last 2 signs for each good:")
  })
}

test "anyone can see the script, which counts the goods that have been drawn" {
  with_server(() => {
    connect("guest")
    expect send("guest", "script").ends_with("\nLetters: 0 of 6")
    _ = join("ann")
    _ = send("ann", "picture wheel {wheel}")
    expect send("ann", "script").ends_with("\n  wheel\n  #7\n\nLetters: 0 of 7")
  })
}

test "the wall says how alike the two signs of each pair are" {
  seats = [
    Seat { name: "cy", good: :door, clerk: :batnoam },
    Seat { name: "di", good: :door, clerk: :hanno },
  ]
  with_worn_jar(seats, () => {
    expect send("cy", "draw {worn_jar}").contains("Batnoam reads #9 and brings a door.")
    expect send("di", "copy #2").contains("Hanno reads #10 and brings a door.")
    expect send("ann", "wall").lines().last_items(6) == [
      "  door         jar          ox           door         door         tent",
      "  #10          #8           #1           #10          #10          #5",
      "  61% alike                 56% alike                 51% alike",
      "",
      "Batnoam would bring a door instead of a jar.",
      "Hanno would bring a door instead of a jar.",
    ]
  })
}
