// town --listen HOST:PORT [--data DIR] [--no-scribes]
//
// A market town whose signs wear down as they're copied. README.md says how to play.
import cli
import net
import system
import tasks
import server/listener
import server/rules
import server/saved_state
import server/saved_state_disk
import ./clerks
import ./crowd { Crowd, Market }
import ./scriptorium
import ./session
import ./state { database, State }
import ./talk

// No sign is made until the whole of it has been written, in that same command or scribe's order.
claim before State.deliver(_, _, order) inside session.Session.run, scriptorium.place_order {
  crowd.write(order.drawing) returned true
}

claim before State.put_up_picture(_, _, picture) inside session.Session.run {
  crowd.write(picture.drawing) returned true
}

claim before State.give_lesson(_, _, lesson) inside session.Session.run {
  any State.sign(_, id) returned original {
    id == lesson.source and crowd.write(original.drawing) returned true
  }
}

// Nothing goes round those three, apart from the founding. Session.run has the rules about the pen.
claim never uses State.deliver except [State.run_errand, scriptorium.place_order]
claim never uses State.add_picture except [State.put_up_picture, State.found]

// Only a command acts for a trader, and Session.run says whose it has to be.
claim never uses State.run_errand except [session.Session.run]
claim never uses State.put_up_picture except [session.Session.run]
claim never uses State.give_lesson except [session.Session.run]
claim never uses State.withdraw except [session.Session.run]

// Nothing goes round the check that a withdrawn sign is that trader's own.
claim never uses clerks.Memory.forget except [State.withdraw]

data Options is cli.Cli {
  listen: net.Address,  // where players connect
  data: cli.File?,      // the folder that holds the town (data by default)
  no_scribes: Bool,     // leave all the copying to the players
}

fn serve(address: net.Address, has_scribes: Bool) {
  has_listened = listener.serve(
    address.host,
    address.port,
    talk.options,
    port => Console.line("listening on {address.line_with_port(port)}"),
    connection => talk.handle_connection(edit connection),
    talk.send_goodbye,
    background: () => if has_scribes { scriptorium.run() },
  )
  if not has_listened { tasks.quit(1) }
}

fn main() {
  system.private_file_modes()
  options = cli.read<Options>("town")
  folder: Path = options.data?.path() else "data"
  with saved_state.Store = saved_state_disk.open_in(database, folder), Market = Crowd.new() {
    database.upkeep().run(() => {
      database.change(rules.no_caller(), (state, _) => state.found())
      serve(options.listen, has_scribes: not options.no_scribes)
    })
  }
}
