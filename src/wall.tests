import random
import ./counter
import ./helpers {
  first_picture_of, half_worn_jar, new_town, numbers_in, remembered, town_after_scribes,
  town_with_worn_jar, warnings_in, wear, worn_jar,
}
import ./state { Order }
import ./traders { Name, SealHash }

// All that can be seen of a town where Ann and Bo take turns, with each refusal.
fn sights(anns_seal: SealHash, seed: Int) -> List<Text> {
  var town = new_town(), rng = random.new(seed), seen = List<Text>()
  town.join("ann", anns_seal, edit rng)
  town.join("bo", [7; 32], edit rng)
  turns: List<Name> = ["ann", "bo", "ann"]
  for name in turns {
    seen.push(show(town, :news))
    wall_sign = town.wall_sign(town.trader(name).errand.good) else panic("it has a sign")
    clerk = town.trader(name).errand.clerk
    mistake = Misreading.of(town, clerk, wall_sign)
    seen.push(counter.errand(town.trader(name), wall_sign, mistake))
    _ = town.run_errand(
      name,
      Order { source: wall_sign.sign, drawing: wall_sign.drawing },
      clerk,
      edit rng,
    )
  }

  var looks: List<Look> = [:wall, :news, :script]
  for good in Good.all { looks.push(:descent_of_good(good)) }
  for id in 1..=10 { looks.push(:descent_of_sign(id)) }
  for clerk in Clerk.all { looks.push(:clerk(clerk)) }
  seen + looks.map(look => show(town, look) catch refusal { refusal.message() })
}

test "nothing that the town shows depends on a seal" (a: SealHash, b: SealHash, seed: Int) {
  expect sights(a, seed) == sights(b, seed)
}

test "the wall has each sign beside the picture that it came from, and then three pairs" {
  town = town_after_scribes(each(1, 2, 3))
  var expected = List<Int>()
  for wall_sign in town.wall_signs() {
    expected.append([first_picture_of(town, wall_sign.sign), wall_sign.sign])
  }

  for pair in confusions.ranked(town)[..3] { expected.append([pair.first.sign, pair.second.sign]) }
  expect numbers_in(show(town, :wall)) == expected
}

test "a clerk's page has just what that clerk remembers" {
  town = town_after_scribes(1)
  clerk = each(Clerk.all)
  expect numbers_in(show(town, :clerk(clerk))).sorted() == remembered(town, clerk).sorted()
}

test "a new town's script has its six pictures, and no letter or warning" {
  page = show(new_town(), :script)
  expect numbers_in(page) == [1, 2, 3, 4, 5, 6] and warnings_in(page) == []
  expect page.lines().last_items(4) == [
    "  ox           door         fish         jar          tent         water",
    "  #1           #2           #3           #4           #5           #6",
    "",
    "Letters: 0 of 6",
  ]
}

test "the script warns of each clerk who would bring another good" {
  expect show(town_with_worn_jar(), :script).lines().last_items(6) == [
    "  #1           #2           #3           #8           #5           #6",
    "",
    "Batnoam would bring a door instead of a jar.",
    "Hanno would bring a door instead of a jar.",
    "",
    "Letters: 0 of 6",
  ]
}

test "a sign is a letter only while it has at most three strokes and every clerk reads it" {
  var town = new_town()
  wear(edit town, :door, "b5-b1-d1-d5 a5-e5", :abdi)
  page = show(town, :script)
  expect warnings_in(page) == [] and not page.contains("letter") and page.ends_with(": 0 of 6")

  wear(edit town, :door, "b5-b1-d1-d5", :abdi)
  expect show(town, :script).lines().last_items(4) == [
    "  #1           #8           #3           #4           #5           #6",
    "               letter",
    "",
    "Letters: 1 of 6",
  ]

  // The door stays on the wall as it was, but Hanno comes to take it for a jar.
  for paths in [half_worn_jar, worn_jar, "b1-d1 b1-b4 d1-d4"] {
    wear(edit town, :jar, paths, :hanno)
  }

  later = show(town, :script)
  expect numbers_in(later)[1] == 8
  expect warnings_in(later)[0] == "Hanno would bring a jar instead of a door."
  expect not later.contains("letter") and later.ends_with(": 0 of 6")
}

test "after the scribes' copying, the script agrees with handing each clerk a copy of each sign" {
  town = town_after_scribes(each(0..20))
  var warnings = List<Text>(), count = 0
  for sign in town.wall_signs() {
    var is_shared = sign.drawing.strokes().size <= 3
    for clerk in Clerk.all {
      var trial = copy town
      order = Order { source: sign.sign, drawing: sign.drawing }
      brought = trial.deliver(:trader("ann"), order, clerk).delivery.good
      if brought == sign.good { continue }
      is_shared = false
      warnings.push(match brought {
        some(good) => "{clerk.title} would bring {good.phrase} instead of {sign.good.phrase}."
        none => "{clerk.title} can't read the sign for {sign.good.phrase}."
      })
    }

    if is_shared { count += 1 }
  }

  page = show(town, :script)
  expect numbers_in(page) == town.wall_signs().map(sign => Int(sign.sign))
  expect warnings_in(page) == warnings
  expect page.count("letter") == count and page.ends_with("\nLetters: {count} of 6")
}
