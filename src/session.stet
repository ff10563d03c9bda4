// Carries out one player's commands. A change gets its reply only once it's safely on disk.
import sha256
import server/auth_throttle
import server/listener
import server/rate
import server/rules
import server/saved_state
import server/store
import ./art
import ./clerks { Clerk, SignId }
import ./confusions { Misreading }
import ./counter
import ./crowd { Market, Pen }
import ./designs { Design }
import ./dice
import ./drawings { Drawing }
import ./goods { Good }
import ./help
import ./pictures { Picture }
import ./protocol { Command }
import ./refusal { Refusal }
import ./seals
import ./state { database, Order, State }
import ./traders { Errand, Name }
import ./wall

const joins = rate.Rate { name: "joins", n: 200, per: 1h }

// The sign and the clerk that were shown with an errand. The wall may move on while the player
// thinks, but their stroke numbers still refer to this sign, and their order is meant for this
// clerk.
data Briefing { sign: SignId, clerk: Clerk }

// A trader is shown an errand as they sign in, so they always have a briefing. It's the latest on
// this connection.
data SignedIn { name: Name, briefing: Briefing }

pub type Session { trader: SignedIn? = none, pub readonly has_quit: Bool = false }

pub fn Session.new() -> Session { Session {} }

spec fn holds_pen(trader: Name?) -> Bool {
  (any Market.take_pen(owner) returned some(_) { trader == owner })
    and Market.return_pen never called
}

// Returns the reply.
pub fn Session.run(edit self, edit connection: listener.Connection, command: Command) -> Text {
  spec old_trader = old @trader

  // A connection becomes a trader's only once, by joining or by showing the seal for that name.
  claim @trader?.name == old_trader?.name
    or (old_trader is none and match command {
      :join(name) => @trader?.name == name and State.join(_, name) returned _
      :resume(name, seal) => @trader?.name == name and State.is_seal_of(_, name, seal) returned true
      else => false
    })

  // A trader holds their own pen from before the first stroke until the sign is made.
  claim before crowd.write(_) { holds_pen(old_trader?.name) }
  claim before saved_state.Database.change(_) { command is :join(_) or holds_pen(old_trader?.name) }

  // An order is made and paid for only in the name of the trader who is signed in.
  claim before State.run_errand(_, name) { command is :order(_) and name == old_trader?.name }

  // Its source is the sign that the player named, or else the one that they were last shown. Its
  // drawing is what their design makes of that same sign.
  claim before State.run_errand(_, _, order) {
    command is :order(design)
      and order.source == (design.source else old_trader?.briefing.sign)
      and any State.sign(_, id) returned original {
        id == order.source and Design.drawing(design, original.drawing) returned order.drawing
      }
  }

  // It's handed only to the clerk that they were last shown.
  claim before State.run_errand(_, _, _, clerk) { clerk == old_trader?.briefing.clerk }

  // A picture is the one that the player sent, and is made and paid for in their own name.
  claim before State.put_up_picture(_, name, picture) {
    command == :picture(picture) and name == old_trader?.name
  }

  // A lesson is in their own name, for the clerk and the good that they named. It doesn't change
  // the sign or the clerk that they were last shown.
  claim before State.give_lesson(_, name, lesson) {
    name == old_trader?.name
      and command is :teach(clerk, good)
      and State.plan_lesson(_, name, clerk, good) returned lesson
  }

  claim if command is :teach(_, _) { @trader == old_trader }

  // A trader withdraws only in their own name, and just the sign that they named. That takes no
  // time, and doesn't change the sign or the clerk that they were last shown.
  claim before State.withdraw(_, name, id) { command == :withdraw(id) and name == old_trader?.name }
  claim if command is :withdraw(_) { @trader == old_trader and crowd.write never called }

  // A command saves at most once.
  claim saved_state.Database.change.calls.size <= 1

  match command {
    :help => help.commands
    :quit => {
      @has_quit = true
      "Farewell."
    }
    :join(name) => @join(connection, name)
    :resume(name, seal) => @resume(connection, name, seal)
    :errand => @show_errand(@signed_in().name)
    :order(design) => @place_order(edit connection, design)
    :trial(design) => {
      (order, _) = @prepare(design)
      counter.trial(order.drawing)
    }
    :picture(picture) => @put_up_picture(edit connection, picture)
    :teach(clerk, good) => @give_lesson(edit connection, clerk, good)
    :withdraw(id) => @withdraw(id)
    :look(look) => store.read_state(database.state(), state => wall.show(state, look))
    :sketch(drawing) => {
      drawing.check_size()
      art.study(drawing)
    }
  }
}

// ## Signing in

fn Session.join(edit self, connection: listener.Connection, name: Name) -> Text {
  // All that the town is given of a seal is its hash.
  claim before State.join(_, _, stored) {
    any seals.new_seal() returned made { stored == sha256.sha256(made) }
  }

  claim never uses Market

  if @trader is not none { fail Refusal.already_joined }
  if not rate.spend(joins, "{connection.source()}", 1) { fail Refusal.too_many_joins }
  seal = seals.new_seal()
  database.change(rules.no_caller(), (state, _) => {
    var rng = dice.new_rng()
    state.join(name, seals.hash(seal), edit rng)
  })

  errand = @show_errand(name)
  "Welcome, {name}. To come back another day, keep this line:\n  resume {name} {seal}\n\n{errand}"
}

fn Session.resume(edit self, connection: listener.Connection, name: Name, seal: Str) -> Text {
  // A seal that's shown isn't kept where another connection could read it.
  claim saved_state.Database.change never called
  claim never uses Market

  if @trader is not none { fail Refusal.already_joined }
  source = auth_throttle.from_conn(connection.socket).unless_long_token_text(seal)
  outcome = auth_throttle.attempt(source, () => {
    if database.state().is_seal_of(name, seal) { some(name) } else { none }
  })

  match outcome {
    :valid(known) => "Welcome back, {name}.\n\n{@show_errand(known)}"
    :invalid => fail Refusal.wrong_seal
    :try_later => fail Refusal.too_many_tries
  }
}

fn Session.signed_in(self) -> SignedIn { @trader else fail Refusal.not_joined }

// ## Trading

// Shows a trader their errand, and remembers that it did. The first one signs them in.
fn Session.show_errand(edit self, name: Name) -> Text {
  // The sign and the clerk that are remembered for the next order are those in the reply.
  claim any counter.errand(told, wall_sign) returned reply {
    reply == result
      and @trader?.briefing == Briefing { sign: wall_sign.sign, clerk: told.errand.clerk }
  }

  town = database.state()
  trader = town.trader(name)
  Errand { good, clerk } = trader.errand
  wall_sign = town.wall_sign(good) else panic("an errand's good has a sign")
  @trader = SignedIn { name, briefing: Briefing { sign: wall_sign.sign, clerk } }
  counter.errand(trader, wall_sign, Misreading.of(town, clerk, wall_sign))
}

// Works out the order that a design describes, and who it's for. Fails if it would be refused.
fn Session.prepare(self, design: Design) -> (Order, Clerk) {
  SignedIn { name, briefing } = @signed_in()
  source = design.source else briefing.sign
  store.read_state(database.state(), state => {
    order = Order { source, drawing: design.drawing(state.sign(source).drawing) }
    state.check_order(name, order, briefing.clerk)
    (order, briefing.clerk)
  })
}

// Returns the trader's name and their pen, which goes back when it's dropped.
fn Session.take_pen(self) -> (Name, Pen) {
  name = @signed_in().name
  pen = Market.take_pen(name) else fail Refusal.pen_in_use
  (name, pen)
}

fn write_with(_pen: Pen, edit connection: listener.Connection, drawing: Drawing) {
  connection.send("You write {drawing.stroke_count().with_noun("stroke", "strokes")}...\n")
  connection.flush()
  if not crowd.write(drawing) {
    connection.mark_idle()  // In the middle of a reply, the listener would reset with no goodbye.
    fail listener.EndReason.draining
  }
}

fn Session.place_order(edit self, edit connection: listener.Connection, design: Design) -> Text {
  (name, pen) = @take_pen()
  (order, clerk) = @prepare(design)
  write_with(pen, edit connection, order.drawing)
  receipt = database.change(rules.no_caller(), (state, _) => {
    var rng = dice.new_rng()
    state.run_errand(name, order, clerk, edit rng)
  })

  "{counter.outcome(receipt, order.drawing)}\n\n{@show_errand(name)}"
}

fn Session.put_up_picture(self, edit connection: listener.Connection, picture: Picture) -> Text {
  (name, pen) = @take_pen()
  signs_seen = store.read_state(database.state(), state => {
    state.check_picture(name, picture)
    state.signs.size()
  })

  write_with(pen, edit connection, picture.drawing)
  id = database.change(
    rules.no_caller(),
    (state, _) => state.put_up_picture(name, picture, signs_seen),
  )
  counter.picture_put_up(id, picture)
}

fn Session.give_lesson(
  self,
  edit connection: listener.Connection,
  clerk: Clerk,
  good: Good,
) -> Text {
  (name, pen) = @take_pen()
  (lesson, drawing) = store.read_state(database.state(), state => {
    planned = state.plan_lesson(name, clerk, good)
    (planned, state.sign(planned.source).drawing)
  })

  write_with(pen, edit connection, drawing)
  id = database.change(rules.no_caller(), (state, _) => state.give_lesson(name, lesson))
  counter.lesson_given(id, clerk, good)
}

// Nothing is written, but the pen has to be free.
fn Session.withdraw(self, id: SignId) -> Text {
  (name, _pen) = @take_pen()
  withdrawal = database.change(rules.no_caller(), (state, _) => state.withdraw(name, id))
  counter.withdrawn(id, withdrawal)
}
