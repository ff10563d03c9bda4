// Keeps the scribes at work. They rest while nobody is in town, so that the signs don't wear down
// unseen.
import tasks
import server/rules
import ./clerks { Clerk }
import ./crowd { Market }
import ./dice
import ./scribes { Scribe }
import ./state { database, State }

const rest_between_orders = 15s

pub fn run() { _ = tasks.map(Scribe.all, scribe => work(scribe)) }

fn work(scribe: Scribe) {
  while tasks.sleep(rest_between_orders) is :woke {
    if Market.is_empty() { continue }
    tasks.isolated(() => place_order(scribe)) catch e { Log.line("a scribe's order failed: {e}") }
  }
}

fn place_order(scribe: Scribe) {
  // A scribe signs only their own name.
  claim before State.deliver(_, author) { author == :scribe(scribe) }

  var rng = dice.new_rng()
  order = database.state().scribe_order(scribe, edit rng)
  clerk = Clerk.at_random(edit rng)
  if not crowd.write(order.drawing) { return }
  _ = database.change(rules.no_caller(), (state, _) => state.deliver(:scribe(scribe), order, clerk))
}
