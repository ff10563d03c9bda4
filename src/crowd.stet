// What's going on in the market at this moment. None of it is saved.
import tasks
import ./drawings { Drawing }

pub const stroke_time = 1s

pub shared port Market = Crowd { take_pen, return_pen }

pub type Crowd { writers: Set<Text> = Set() }

pub fn Crowd.new() -> Crowd { Crowd {} }

// A trader has one pen, however many connections they open. It's returned when it's dropped.
pub unique type Pen { owner: Text } cleanup Market.return_pen(owner)

fn Crowd.take_pen(edit self, owner: Str) -> Pen? {
  if @writers.add(owner) { Pen { owner } } else { none }
}

fn Crowd.return_pen(edit self, owner: Str) { @writers.swap_remove(owner) }

// Waits as long as a drawing takes to write. Returns false if a shutdown cuts that short.
pub fn write(drawing: Drawing) -> Bool {
  tasks.sleep(stroke_time * drawing.stroke_count()) is :woke
}
