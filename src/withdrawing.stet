// How a trader takes back an order or a lesson. The sign stays, and its clerk forgets it.
part of state

// `clerk` has forgotten the sign, and `shown` is what the wall now has for its good.
pub data Withdrawal { clerk: Clerk, shown: Example }

pub fn State.withdraw(edit self, name: Name, id: SignId) -> Withdrawal {
  sign = @sign(id)
  if sign.author != :trader(name) { fail Refusal.not_yours }
  if sign.origin is :picture { fail Refusal.first_picture }
  (clerk, example) = @find_example(id) else fail Refusal.not_remembered
  if @is_last_in_line(example) { fail Refusal.last_in_line }

  var memory = @memory(clerk)
  memory.forget(id)
  @memories.put(clerk.name, memory)
  shown = @current_sign(example.good) else panic("another example is remembered")
  Withdrawal { clerk, shown }
}

// Only one clerk ever learns an order or a lesson.
fn State.find_example(self, id: SignId) -> (Clerk, Example)? {
  for clerk in Clerk.all {
    if @memory(clerk).examples.first_where(known => known.sign == id) is some(example) {
      return (clerk, example)
    }
  }

  none
}

// Without such an example, the wall would have no sign for its good, or go back to an older line.
fn State.is_last_in_line(self, example: Example) -> Bool {
  not @examples().any(other => {
    other.sign != example.sign and other.good == example.good and other.picture >= example.picture
  })
}
