// Handles one connection. A change gets its reply only once it's safely on disk.
import error
import net
import server/auth_throttle
import server/listener
import server/rate
import server/rules
import server/store
import ./art
import ./dice
import ./help
import ./protocol { Command }
import ./refusal { Refusal }
import ./seals
import ./state { database }
import ./traders { Name }
import ./wall

const max_line_size = 512
const prompt = "> "
const joins = rate.Rate { name: "joins", n: 200, per: 1h }

pub const options: listener.Options = listener.Options {
  idle_timeout: 30m,
  request_read_timeout: 5m,
  shutdown_timeout: 4s,
  files_per_connection: 0,
}

type Session { trader: Name? = none, has_sent_command: Bool = false, is_over: Bool = false }

pub fn handle_connection(edit connection: listener.Connection) {
  var session = Session {}
  connection.send("{help.welcome}\n\n{prompt}")
  loop {
    connection.mark_idle()  // A shutdown doesn't wait for a connection that is between commands.
    line = connection.read_line(max_line_size).utf8_lossy()
    if line.is_blank() {
      connection.send(prompt)
      continue
    }

    reply = session.respond(edit connection, line) catch e {
      match e {
        Refusal(reason) => session.refuse(reason)
        error.Error(failure) => apologize(failure)
      }
    }

    if session.is_over { return connection.send("{reply}\n") }
    connection.send("{reply}\n\n{prompt}")
  }
}

fn Session.respond(edit self, edit connection: listener.Connection, line: Str) -> Text {
  command = protocol.parse(line)
  @has_sent_command = true
  match command {
    :help => help.commands
    :quit => {
      @is_over = true
      "Farewell."
    }
    :join(name) => @join(connection, name)
    :resume(name, seal) => @resume(connection, name, seal)
    :look(look) => store.read_state(database.state(), state => wall.show(state, look))
    :sketch(drawing) => {
      drawing.check_size()
      art.study(drawing)
    }
  }
}

// A client that begins with something other than a command may be speaking another protocol, so
// its later lines mustn't run. After a real command, it's a person, and their typos are forgiven.
fn Session.refuse(edit self, reason: Refusal) -> Text {
  if reason is :unknown_command and not @has_sent_command {
    @is_over = true
    return "That isn't a command. Connect again, and begin with: help"
  }

  @has_sent_command = true
  @is_over = reason is :wrong_seal
  reason.message()
}

fn apologize(failure: error.Error) -> Text {
  Log.line("the store failed: {failure}")
  if failure.had_no_effect() {
    "The town's records are out of reach, so nothing was done. Try again later."
  } else {
    "The town's records are out of reach. That may or may not have been done."
  }
}

fn Session.join(edit self, connection: listener.Connection, name: Name) -> Text {
  if @trader is not none { fail Refusal.already_joined }
  if not rate.spend(joins, "{connection.source()}", 1) { fail Refusal.too_many_joins }
  seal = seals.new_seal()
  database.change(rules.no_caller(), (state, _) => {
    var rng = dice.new_rng()
    state.join(name, seals.hash(seal), edit rng)
  })

  @trader = name
  "Welcome, {name}. To come back another day, keep this line:\n  resume {name} {seal}"
}

fn Session.resume(edit self, connection: listener.Connection, name: Name, seal: Str) -> Text {
  if @trader is not none { fail Refusal.already_joined }
  source = auth_throttle.from_conn(connection.socket).unless_long_token_text(seal)
  outcome = auth_throttle.attempt(source, () => {
    trader = try database.state().traders.get(name)
    if seals.matches(seal, trader.seal) { some(name) } else { none }
  })

  match outcome {
    :valid(known) => @trader = known
    :invalid => fail Refusal.wrong_seal
    :try_later => fail Refusal.too_many_tries
  }

  "Welcome back, {name}."
}

pub fn send_goodbye(socket: net.Conn, reason: listener.EndReason) {
  match reason {
    :full => _ = Net.write(socket, "The market is full. Try again later.\n")
    :draining => _ = Net.write(socket, "\nThe market is closing.\n")
    :idle => _ = Net.write(socket, "\nYou doze off, and are shown to the gate.\n")
    :too_long => _ = Net.write(socket, "That line is too long.\n")
    :stopped(_) | :closed | :aborted => {}
  }
}
