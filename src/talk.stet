// Handles one connection: it reads each line, and sends the reply and a prompt.
import error
import net
import server/listener
import ./crowd { Market }
import ./help
import ./protocol
import ./refusal { Refusal }
import ./session { Session }

const max_line_size = 512
const prompt = "> "

pub const options: listener.Options = listener.Options {
  idle_timeout: 30m,
  request_read_timeout: 5m,
  shutdown_timeout: 4s,
  files_per_connection: 0,
}

pub fn handle_connection(edit connection: listener.Connection) {
  var session = Session.new()
  connection.send("{help.welcome}\n\n{prompt}")

  // A client that begins with something other than a command may be speaking another protocol, so
  // its later lines mustn't run. After a real command, it's a person, and typos are forgiven.
  var line = next_line(edit connection)
  if not protocol.is_command(line) {
    return connection.send("That isn't a command. Connect again, and begin with: help\n")
  }

  _visit = Market.enter()
  loop {
    reply = session.run(edit connection, protocol.parse(line)) catch e {
      match e {
        Refusal(:wrong_seal) => return connection.send("{Refusal.wrong_seal.message()}\n")
        Refusal(reason) => reason.message()
        error.Error(failure) => apologize(failure)
        listener.EndReason(reason) => fail reason
      }
    }

    if session.has_quit { return connection.send("{reply}\n") }
    connection.send("{reply}\n\n{prompt}")
    line = next_line(edit connection)
  }
}

// Waits for a line that isn't blank.
fn next_line(edit connection: listener.Connection) -> Text {
  loop {
    connection.mark_idle()  // A shutdown doesn't wait for a connection that is between commands.
    line = connection.read_line(max_line_size).utf8_lossy()
    if not line.is_blank() { return line }
    connection.send(prompt)
  }
}

fn apologize(failure: error.Error) -> Text {
  Log.line("the store failed: {failure}")
  if failure.had_no_effect() {
    "The town's records are out of reach, so nothing was done. Try again later."
  } else {
    "The town's records are out of reach. That may or may not have been done."
  }
}

pub fn send_goodbye(socket: net.Conn, reason: listener.EndReason) {
  match reason {
    :full => _ = Net.write(socket, "The market is full. Try again later.\n")
    :draining => _ = Net.write(socket, "\nThe market is closing.\n")
    :idle => _ = Net.write(socket, "\nYou doze off, and are shown to the gate.\n")
    :too_long => _ = Net.write(socket, "That line is too long.\n")
    :stopped(_) | :closed | :aborted => {}
  }
}
