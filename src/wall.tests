import random
import ./counter
import ./helpers { new_town, worn_town }
import ./state { Order }
import ./traders { Name, SealHash }

// All that can be seen of a town where Ann and Bo take turns, with each refusal.
fn sights(anns_seal: SealHash, seed: Int) -> List<Text> {
  var town = new_town(), rng = random.new(seed), seen = List<Text>()
  town.join("ann", anns_seal, edit rng)
  town.join("bo", [7; 32], edit rng)
  turns: List<Name> = ["ann", "bo", "ann"]
  for name in turns {
    seen.push(show(town, :news))
    model = town.current_sign(town.trader(name).errand.good) else panic("it has a sign")
    seen.push(counter.errand(town.trader(name), model))
    _ = town.run_errand(name, Order { source: model.sign, drawing: model.drawing }, edit rng)
  }

  var looks: List<Look> = [:wall, :news]
  for good in Good.all { looks.push(:descent_of_good(good)) }
  for id in 1..=10 { looks.push(:descent_of_sign(id)) }
  for clerk in Clerk.all { looks.push(:clerk(clerk)) }
  seen + looks.map(look => show(town, look) catch refusal { refusal.message() })
}

test "nothing that the town shows depends on a seal" (a: SealHash, b: SealHash, seed: Int) {
  expect sights(a, seed) == sights(b, seed)
}

// The signs that a page names, in order.
fn numbers_in(page: Str) -> List<Int> {
  page.words().filter_map(word => word.strip_prefix("#")?.to_int())
}

test "the wall has each sign beside the picture that it came from, and then three pairs" {
  town = worn_town(each(1, 2, 3))
  var expected = List<Int>()
  for current in town.current_signs() {
    var first = current.sign
    while town.sign(first).source() is some(source) { first = source }
    expected.append([first, current.sign])
  }

  for pair in confusions.ranked(town)[..3] { expected.append([pair.first.sign, pair.second.sign]) }
  expect numbers_in(show(town, :wall)) == expected
}

test "a clerk's page has just what that clerk remembers" {
  town = worn_town(1)
  clerk = each(Clerk.all)
  expect numbers_in(show(town, :clerk(clerk))).sorted()
    == town.memory(clerk).examples.map(example => Int(example.sign)).sorted()
}
