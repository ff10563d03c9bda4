// What's going on in the market at this moment. None of it is saved.
import tasks
import ./drawings { Drawing }

pub const stroke_time = 1s

pub shared port Market = Crowd { take_pen, return_pen, enter, leave, is_empty }

pub type Crowd { writers: Set<Text> = Set(), visitors: Set<Int> = Set(), visits: Int = 0 }

pub fn Crowd.new() -> Crowd { Crowd {} }

// A connection counts as being in town for as long as it holds one of these.
pub unique type Visit { number: Int } cleanup Market.leave(number)

fn Crowd.enter(edit self) -> Visit {
  @visits += 1
  @visitors.add(@visits)
  Visit { number: @visits }
}

fn Crowd.leave(edit self, number: Int) { @visitors.swap_remove(number) }

fn Crowd.is_empty(self) -> Bool { @visitors.is_empty() }

// A trader has one pen, however many connections they open. It's returned when it's dropped.
pub unique type Pen { owner: Text } cleanup Market.return_pen(owner)

fn Crowd.take_pen(edit self, owner: Str) -> Pen? {
  if @writers.add(owner) { Pen { owner } } else { none }
}

fn Crowd.return_pen(edit self, owner: Str) { @writers.swap_remove(owner) }

// Waits as long as a drawing takes to write. Returns false if a shutdown cuts that short.
pub fn write(drawing: Drawing) -> Bool {
  tasks.sleep(stroke_time * drawing.stroke_count()) is :woke
}
