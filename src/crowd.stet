// What's going on in the market at this moment. None of it is saved.
import tasks
import ./drawings { Drawing }

pub const stroke_time = 1s

pub shared port Market = Crowd { take_pen, return_pen, enter, leave, is_empty }

pub type Crowd { writers: Set<Text> = Set(), visitors: Set<Int> = Set(), visits: Int = 0 }

pub fn Crowd.new() -> Crowd { Crowd {} }

// A connection counts as being in town for as long as it holds one of these.
pub unique type Visit { number: Int } cleanup Market.leave(number)

fn Crowd.enter(edit self) -> Visit {
  @visits += 1
  @visitors.add(@visits)
  Visit { number: @visits }
}

fn Crowd.leave(edit self, number: Int) { @visitors.swap_remove(number) }

fn Crowd.is_empty(self) -> Bool { @visitors.is_empty() }

// A trader has one pen, however many connections they open. It's returned when it's dropped.
pub unique type Pen { owner: Text } cleanup Market.return_pen(owner)

fn Crowd.take_pen(edit self, owner: Str) -> Pen? {
  // A pen is handed out just when it isn't out already, and then it's out.
  claim (result is some(pen) and pen.owner == owner) == not (old @writers).has(owner)
  claim (result is none) == (old @writers).has(owner)
  claim every name: Text {
    @writers.has(name) == (name == owner or (old @writers).has(name))
  }

  if @writers.add(owner) { Pen { owner } } else { none }
}

fn Crowd.return_pen(edit self, owner: Str) {
  claim every name: Text {
    @writers.has(name) == (name != owner and (old @writers).has(name))
  }

  @writers.swap_remove(owner)
}

// Waits as long as a drawing takes to write. Returns false if a shutdown cuts that short.
pub fn write(drawing: Drawing) -> Bool {
  // It's finished only after a whole pause of a second for each stroke.
  claim result == any pause(time) returned true { time == 1s * drawing.stroke_count() }

  pause(stroke_time * drawing.stroke_count())
}

// A claim can't name `tasks.sleep` itself.
fn pause(time: Duration) -> Bool { tasks.sleep(time) is :woke }

test "writing that's cut short isn't finished" {
  drawing = Drawing.parse("a1-e1-e5-a5") else panic("it's a drawing")
  expect not tasks.limit_waits(2900ms, () => write(drawing))
  expect not tasks.cancel_when(() => write(drawing), () => { _ = tasks.sleep(2900ms) })
  expect tasks.limit_waits(3100ms, () => write(drawing))
}
