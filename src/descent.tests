import ./helpers { drawn, founders_ox, hornless_ox, new_town }
import ./state { Order }

// Three forms of an ox, which have ink in common.
table Form | paths: Str {
  whole    | founders_ox
  hornless | hornless_ox
  bar      | "a2-e2"
}

fn State.copy_ox(edit self, source: SignId, form: Form) -> SignId {
  @deliver(:trader("ann"), Order { source, drawing: drawn(form.paths) }, :abdi).sign
}

test "a descent agrees with following the sources one at a time" (copies: List<(u8, Form)>) {
  var town = new_town(), oxen: List<SignId> = [1]
  for (back, form) in copies {
    id = town.copy_ox(oxen[oxen.size - 1 - Int(back) % oxen.size], form)
    oxen.push(id)

    var at = id, steps = 0, changed = List<SignId>()
    while town.sign(at).source() is some(source) {
      if town.sign(at).drawing != town.sign(source).drawing { changed.push(at) }
      at = source
      steps += 1
    }

    expect changes(town, id, copies.size) == changed
    expect town.sign(id).ancestry()?.picture == at and town.sign(id).ancestry()?.copies == steps
  }
}

test "a long descent is shown in pages, which leave no change out" {
  var town = new_town(), id: SignId = 1
  for i in 0..13 {
    id = town.copy_ox(id, if i % 2 == 0 { :hornless } else { :whole })
  }

  page = show(town, 19)
  expect page.starts_with("#19 was copied from #18 by ann, to order an ox. Abdi brought an ox.")
  expect page.contains("  #1           #9           #10 ") and page.contains("#18          #19\n")
  expect page.ends_with("type: wall #8")
  expect show(town, 8).ends_with("  #1           #7           #8\n  Founders     ann          ann")
}
