// How a scene runs the real main on a simulated network, disk and clock. The scenes themselves are
// in scenes/, with a file for each subject.
import server/scenarios { main_host, power_loss, send_sigterm, start }
import ./clerks { Clerk, Memory }
import ./goods { Good }
import ./helpers { half_worn_jar, worn_jar }
import ./scenes/players { send, sign_in }
import ./traders { Errand, Name }

// ## Towns to play in

// With no scribes, a test knows which number each sign will get.
pub fn with_server(scenario: fn()) {
  scenarios.run(main, settings: ["--listen", "127.0.0.1:8090", "--no-scribes"], scenario)
}

pub fn with_scribes(scenario: fn()) {
  scenarios.run(main, settings: ["--listen", "127.0.0.1:8090"], scenario)
}

pub data Seat { name: Name, good: Good = :ox, clerk: Clerk = :abdi, coins: Size = 0 }

// Runs a new town that has these traders already, so that they can have coins before there's a #7.
// Each is signed in on a connection of their own name, and has been shown a founders' picture.
pub fn with_traders(seats: [Seat], scenario: fn()) {
  settings: [Str] = ["--listen", "127.0.0.1:8090", "--no-scribes"]
  scenarios.run(main, autostart: false, settings: settings, () => {
    edit_saved_town(town => {
      for seat in seats {
        errand = Errand { good: seat.good, clerk: seat.clerk }
        state.seat_trader(edit town, seat.name, errand, seat.coins)
      }
    })

    start([])
    for seat in seats { sign_in(seat.name) }
    scenario()
  })
}

// Runs a town in which Abdi alone has seen the jar wear down, as Bob's #7 and then Ann's #8. That
// leaves each of them with 10 coins. The others have been shown their errands since.
pub fn with_worn_jar(others: [Seat], scenario: fn()) {
  writers = [Seat { name: "ann", good: :jar, coins: 3 }, Seat { name: "bob", good: :jar, coins: 3 }]
  with_traders(writers + others, () => {
    expect send("bob", "draw {half_worn_jar}").contains("Abdi reads #7 and brings a jar.")
    expect send("ann", "draw #7 {worn_jar}").contains("Abdi reads #8 and brings a jar.")
    for seat in others { _ = send(seat.name, "errand") }
    scenario()
  })
}

// As many traders at each counter as its clerk remembers oxen.
pub fn copyists() -> List<Seat> {
  Clerk.all.flat_map(clerk => List.filled_by(clerk.span, i => {
    Seat { name: "{clerk.name}{Char(u8('a' + i))}", clerk }
  }))
}

// Each has just enough for one redraw.
pub fn redrawers(names: [Name]) -> List<Seat> { names.map(name => Seat { name, coins: 20 }) }

// ## A server that has stopped

pub fn stop_gently_or_not() {
  if each(true, false) { send_sigterm() } else { power_loss() }
}

// Changes what's on a stopped server's disk.
pub fn edit_saved_town(make_edit: fn(edit State)) {
  main_host().run_function(() => {
    with saved_state.Store = saved_state_disk.open_in(database, "data") {
      database.upkeep()
        .run(() => database.change(rules.no_caller(), (town, _) => make_edit(edit town)))
    }
  })
}

// Reads the memories from a stopped server's disk, since no page shows their whole order.
pub fn saved_memories() -> List<Memory> {
  main_host().run_function(() => {
    with saved_state.Store = saved_state_disk.open_in(database, "data") {
      Clerk.all.map(clerk => database.state().memory(clerk))
    }
  })
}
