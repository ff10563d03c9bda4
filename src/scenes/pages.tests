// The pages that anyone may look at.
import server/scenarios
import ../helpers { numbers_in, wheel, worn_jar }
import ../main { Seat, with_server, with_worn_jar }
import ./players { connect, join, send }

with scenarios

test "help has a line for each command, with its limit or its price" {
  with_server(() => {
    connect("guest")
    help = send("guest", "help")
    commands = "join resume errand copy draw try sketch picture redraw teach withdraw wall script "
      + "clerk news quit"
    for command in commands.words() { expect help.contains("\n{command} ") }
    for (command, ending) in [
      ("picture ", "in 5 strokes or more"),
      ("redraw ", "for 20 coins"),
      ("teach ", "for 5 coins"),
    ] {
      expect help.lines().any(line => line.starts_with(command) and line.ends_with(ending))
    }
  })
}

test "anyone can sketch a few strokes" {
  with_server(() => {
    connect("guest")
    expect send("guest", "sketch e1-a1").lines()[1] == "  1 ---------     111111111     1: a1-e1"
    expect send("guest", "sketch") == "That needs 1 to 9 strokes."
    expect send("guest", "sketch a1-b2-c1-d2-e1-e5-d4-c5-b4-a5-a1") == "That needs 1 to 9 strokes."
  })
}

test "a new town shows its founders' pictures to anyone" {
  with_server(() => {
    connect("guest")
    wall = send("guest", "wall")
    expect wall.contains("  ox           uncopied     door         uncopied     fish ")
    expect wall.contains("Not yet drawn: basket camel ")
    expect send("guest", "clerk Abdi").starts_with("Abdi remembers the last 2 signs for each good:")
  })
}

test "the wall captions each first picture with its good, and the sign beside it with its age" {
  with_worn_jar([], () => {
    captions = [
      "  jar          copy 2       tent         uncopied     water        uncopied",
      "  #4           #8           #5           #5           #6           #6",
    ]
    expect send("ann", "wall").contains("\n{captions.join("\n")}\n")
  })
}

test "the news has the last twelve signs and five traders, and the wall lists what's left to draw" {
  pictures: List<Text> = [
    "basket a4-b5-d5-e4-a4 b4-b2-d2-d4",
    "camel a1-b1-b3-c2-d3-e3-e5 b3-b5",
    "fence a2-e2 a4-e4 a1-a5 c1-c5 e1-e5",
    "hook b1-d1 c1-c4-b5-a4-a3",
    "needle a5-d2-d1-e1-e2-d2 d2-b2",
    "snake a1-e1-e3-a3-a5-e5",
    "wheel {wheel}",
  ]
  with_server(() => {
    for name in ["ann", "bob", "cy", "di", "ed", "fay", "gus"] { _ = join(name) }
    for picture in pictures {
      expect send("ann", "picture {picture}").contains("You show the clerks ")
    }

    news = send("ann", "news")
    expect numbers_in(news) == [2, 3, 4, 5, 6, 7, 8, 9, 10, 11, 12, 13]
    expect news.starts_with("NEWS\n  #2 Founders drew a door.\n")
    purses = news.cut_text("\n  #13 ann drew a wheel.\n\nMost coins: ").1 else panic("{news}")
    expect purses.split(',').count() == 5
    expect send("ann", "wall").contains("\nNot yet drawn: staff sword window\n")
  })
}

test "anyone can see the script, which counts the goods that have been drawn" {
  with_server(() => {
    connect("guest")
    expect send("guest", "script").ends_with("\nLetters: 0 of 6")
    _ = join("ann")
    _ = send("ann", "picture wheel {wheel}")
    expect send("ann", "script").ends_with("\n  wheel\n  #7\n\nLetters: 0 of 7")
  })
}

test "the wall says how alike the two signs of each pair are" {
  seats = [
    Seat { name: "cy", good: :door, clerk: :batnoam },
    Seat { name: "di", good: :door, clerk: :hanno },
  ]
  with_worn_jar(seats, () => {
    expect send("cy", "draw {worn_jar}").contains("Batnoam reads #9 and brings a door.")
    expect send("di", "copy #2").contains("Hanno reads #10 and brings a door.")
    expect send("ann", "wall").lines().last_items(6) == [
      "  door         jar          ox           door         door         tent",
      "  #10          #8           #1           #10          #10          #5",
      "  61% alike                 56% alike                 51% alike",
      "",
      "Batnoam would bring a door instead of a jar.",
      "Hanno would bring a door instead of a jar.",
    ]
  })
}
