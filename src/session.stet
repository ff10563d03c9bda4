// Carries out one player's commands. A change gets its reply only once it's safely on disk.
import sha256
import server/auth_throttle
import server/listener
import server/rate
import server/rules
import server/saved_state
import server/store
import ./art
import ./clerks { Clerk, SignId }
import ./confusions { Misreading }
import ./counter
import ./crowd { Market, Pen }
import ./designs { Design }
import ./dice
import ./drawings { Drawing }
import ./goods { Good }
import ./help
import ./pictures { Picture }
import ./protocol { Command }
import ./refusal { Refusal }
import ./seals
import ./state { database, Order, State }
import ./traders { Name }
import ./wall

const joins = rate.Rate { name: "joins", n: 200, per: 1h }

// The sign and the clerk that were shown with an errand. The wall may move on while the player
// thinks, but their stroke numbers still refer to this sign, and their order is meant for this
// clerk.
data Briefing { sign: SignId, clerk: Clerk }

pub type Session {
  trader: Name? = none,
  briefing: Briefing? = none,  // the latest on this connection
  pub readonly has_quit: Bool = false,
}

pub fn Session.new() -> Session { Session {} }

spec fn holds_pen(trader: Name?) -> Bool {
  (any Market.take_pen(owner) returned some(_) { trader == owner })
    and Market.return_pen never called
}

// Returns the reply.
pub fn Session.run(edit self, edit connection: listener.Connection, command: Command) -> Text {
  // A trader holds their own pen from before the first stroke until the sign is made.
  claim before crowd.write(_) { holds_pen(old @trader) }
  claim before saved_state.Database.change(_) { command is :join(_) or holds_pen(old @trader) }

  // Signs are made and paid for only in the name of the trader who is signed in.
  claim before State.run_errand(_, name) { command is :order(_) and name == old @trader }
  claim before State.show_picture(_, name, picture) {
    command == :picture(picture) and name == old @trader
  }

  // A lesson is for the clerk and the good that the player named, and leaves the errand's sign be.
  claim before State.give_lesson(_, name, lesson) {
    name == old @trader
      and command is :teach(clerk, good)
      and State.plan_lesson(_, name, clerk, good) returned lesson
  }

  claim if command is :teach(_, _) { @briefing == old @briefing }

  // A trader withdraws only in their own name, and just the sign that they named. That takes no
  // time, and leaves the errand's sign be.
  claim before State.withdraw(_, name, id) { command == :withdraw(id) and name == old @trader }
  claim if command is :withdraw(_) { @briefing == old @briefing and crowd.write never called }

  // An order's source is the sign that the player named, or else the one that they were last shown.
  // Its drawing is what their design makes of that same sign.
  claim before State.run_errand(_, _, order) {
    command is :order(design)
      and order.source == (design.source else (old @briefing)?.sign)
      and any State.sign(_, id) returned original {
        id == order.source and Design.drawing(design, original.drawing) returned order.drawing
      }
  }

  // An order is handed only to the clerk that they were last shown.
  claim before State.run_errand(_, _, _, clerk) { clerk == (old @briefing)?.clerk }

  // A connection becomes a trader's only once, by joining or by showing the seal for that name.
  claim @trader == old @trader
    or (old @trader is none and match command {
      :join(name) => @trader == name and State.join(_, name) returned _
      :resume(name, seal) => @trader == name and State.is_seal_of(_, name, seal) returned true
      else => false
    })

  // A command saves at most once.
  claim saved_state.Database.change.calls.size <= 1

  match command {
    :help => help.commands
    :quit => {
      @has_quit = true
      "Farewell."
    }
    :join(name) => @join(connection, name)
    :resume(name, seal) => @resume(connection, name, seal)
    :errand => @show_errand()
    :order(design) => @place_order(edit connection, design)
    :trial(design) => counter.trial(@prepare(design).drawing)
    :picture(picture) => @show_picture(edit connection, picture)
    :teach(clerk, good) => @give_lesson(edit connection, clerk, good)
    :withdraw(id) => @withdraw(id)
    :look(look) => store.read_state(database.state(), state => wall.show(state, look))
    :sketch(drawing) => {
      drawing.check_size()
      art.study(drawing)
    }
  }
}

// ## Signing in

fn Session.join(edit self, connection: listener.Connection, name: Name) -> Text {
  // All that the town is given of a seal is its hash.
  claim before State.join(_, _, stored) {
    any seals.new_seal() returned made { stored == sha256.sha256(made) }
  }

  claim never uses Market

  if @trader is not none { fail Refusal.already_joined }
  if not rate.spend(joins, "{connection.source()}", 1) { fail Refusal.too_many_joins }
  seal = seals.new_seal()
  database.change(rules.no_caller(), (state, _) => {
    var rng = dice.new_rng()
    state.join(name, seals.hash(seal), edit rng)
  })

  @trader = name
  errand = @show_errand()
  "Welcome, {name}. To come back another day, keep this line:\n  resume {name} {seal}\n\n{errand}"
}

fn Session.resume(edit self, connection: listener.Connection, name: Name, seal: Str) -> Text {
  // A seal that's shown isn't kept where another connection could read it.
  claim saved_state.Database.change never called
  claim never uses Market

  if @trader is not none { fail Refusal.already_joined }
  source = auth_throttle.from_conn(connection.socket).unless_long_token_text(seal)
  outcome = auth_throttle.attempt(source, () => {
    if database.state().is_seal_of(name, seal) { some(name) } else { none }
  })

  match outcome {
    :valid(known) => @trader = known
    :invalid => fail Refusal.wrong_seal
    :try_later => fail Refusal.too_many_tries
  }

  "Welcome back, {name}.\n\n{@show_errand()}"
}

fn Session.name(self) -> Name { @trader else fail Refusal.not_joined }

// ## Trading

fn Session.show_errand(edit self) -> Text {
  // The sign and the clerk that are remembered for the next order are those in the reply.
  claim if succeeds {
    any counter.errand(told, wall_sign) returned reply {
      reply == result and @briefing == Briefing { sign: wall_sign.sign, clerk: told.errand.clerk }
    }
  }

  town = database.state()
  trader = town.trader(@name())
  wall_sign = town.wall_sign(trader.errand.good) else panic("an errand's good has a sign")
  @briefing = Briefing { sign: wall_sign.sign, clerk: trader.errand.clerk }
  counter.errand(trader, wall_sign, Misreading.of(town, trader.errand.clerk, wall_sign))
}

fn Session.last_briefing(self) -> Briefing {
  @briefing else panic("a trader is wall_sign an errand on signing in")
}

// Works out the order that a design describes, and fails if it would be refused.
fn Session.prepare(self, design: Design) -> Order {
  name = @name()
  Briefing { sign, clerk } = @last_briefing()
  source = design.source else sign
  store.read_state(database.state(), state => {
    order = Order { source, drawing: design.drawing(state.sign(source).drawing) }
    state.check_order(name, order, clerk)
    order
  })
}

fn write_with(_pen: Pen, edit connection: listener.Connection, drawing: Drawing) {
  connection.send("You write {drawing.stroke_count().with_noun("stroke", "strokes")}...\n")
  connection.flush()
  if not crowd.write(drawing) {
    connection.mark_idle()  // In the middle of a reply, the listener would reset with no goodbye.
    fail listener.EndReason.draining
  }
}

fn Session.place_order(edit self, edit connection: listener.Connection, design: Design) -> Text {
  name = @name()
  pen = Market.take_pen(name) else fail Refusal.pen_in_use
  order = @prepare(design)
  clerk = @last_briefing().clerk
  write_with(pen, edit connection, order.drawing)
  receipt = database.change(rules.no_caller(), (state, _) => {
    var rng = dice.new_rng()
    state.run_errand(name, order, clerk, edit rng)
  })

  "{counter.outcome(receipt, order.drawing)}\n\n{@show_errand()}"
}

fn Session.show_picture(self, edit connection: listener.Connection, picture: Picture) -> Text {
  name = @name()
  pen = Market.take_pen(name) else fail Refusal.pen_in_use
  signs_seen = store.read_state(database.state(), state => {
    state.check_picture(name, picture)
    state.signs.size()
  })

  write_with(pen, edit connection, picture.drawing)
  id = database.change(
    rules.no_caller(),
    (state, _) => state.show_picture(name, picture, signs_seen),
  )
  counter.picture_shown(id, picture)
}

fn Session.give_lesson(
  self,
  edit connection: listener.Connection,
  clerk: Clerk,
  good: Good,
) -> Text {
  name = @name()
  pen = Market.take_pen(name) else fail Refusal.pen_in_use
  (lesson, drawing) = store.read_state(database.state(), state => {
    planned = state.plan_lesson(name, clerk, good)
    (planned, state.sign(planned.source).drawing)
  })

  write_with(pen, edit connection, drawing)
  id = database.change(rules.no_caller(), (state, _) => state.give_lesson(name, lesson))
  counter.lesson_given(id, clerk, good)
}

// Nothing is written, but the pen has to be free.
fn Session.withdraw(self, id: SignId) -> Text {
  name = @name()
  _pen = Market.take_pen(name) else fail Refusal.pen_in_use
  withdrawal = database.change(rules.no_caller(), (state, _) => state.withdraw(name, id))
  counter.withdrawn(id, withdrawal)
}
