// A sign is one drawing that somebody made for a good.
import ./clerks { Clerk, Example, SignId }
import ./drawings { Drawing }
import ./goods { Good }
import ./refusal { Refusal }
import ./scribes { Scribe }
import ./traders { Name }

pub type Author = founders | scribe(Scribe) | trader(Name)

// Only a trader's name is all in lower case, so a trader can't pass for anyone else.
pub fn Author.title(self) -> Text {
  match self {
    :founders => "Founders"
    :scribe(scribe) => scribe.title
    :trader(name) => name
  }
}

// What a clerk fetched for a sign, or none if they couldn't read it.
pub data Delivery { clerk: Clerk, good: Good? }

pub fn Delivery.summary(self) -> Text {
  good = @good else return "{@clerk.title} couldn't read it."
  "{@clerk.title} brought {good.phrase}."
}

// Where a copy comes from. All but `source` could be found by following sources, but a line of
// copies can be millions long.
pub data Ancestry {
  source: SignId,
  picture: SignId,  // the first picture
  copies: Size,     // how many sources lead back to it
  form: SignId,     // the latest sign on that way that changed the drawing, which may be this one
}

// Every sign but a first picture is a copy, which was handed to a clerk as an order or shown to one
// as a lesson.
pub type Origin = picture | copied(Ancestry, Delivery) | lesson(Ancestry, Clerk)

// `good` is what the author meant.
pub data Sign { good: Good, drawing: Drawing, author: Author, origin: Origin }

pub fn Sign.ancestry(self) -> Ancestry? {
  match @origin {
    :picture => none
    :copied(ancestry, _) | :lesson(ancestry, _) => ancestry
  }
}

pub fn Sign.source(self) -> SignId? { @ancestry()?.source }

// Fails unless the drawing can count as a copy of this sign, however poor a one.
pub fn Sign.check_copy(self, drawing: Drawing) {
  claim succeeds == (1 <= drawing.stroke_count() <= 9 and drawings.likeness(drawing, @drawing) > 0)

  drawing.check_size()
  if drawings.likeness(drawing, @drawing) == 0 { fail Refusal.not_a_copy }
}

// ## Making a copy

// A copy that's about to become the sign `id`, as an order or as a lesson.
pub data Draft { id: SignId, good: Good, drawing: Drawing, ancestry: Ancestry }

// The copy is made from `original`, whose number is `source`.
pub fn Draft.of(id: SignId, drawing: Drawing, source: SignId, original: Sign) -> Draft {
  inherited = original.ancestry()
  ancestry = Ancestry {
    source,
    picture: inherited?.picture else source,
    copies: (inherited?.copies else 0) + 1,
    form: if drawing == original.drawing { inherited?.form else source } else { id },
  }

  Draft { id, good: original.good, drawing, ancestry }
}

// What a clerk would remember of it.
pub fn Draft.example(self) -> Example {
  Example { sign: @id, picture: @ancestry.picture, good: @good, drawing: @drawing }
}

pub fn Draft.as_order(self, author: Author, delivery: Delivery) -> Sign {
  Sign { good: @good, drawing: @drawing, author, origin: :copied(@ancestry, delivery) }
}

pub fn Draft.as_lesson(self, author: Author, clerk: Clerk) -> Sign {
  Sign { good: @good, drawing: @drawing, author, origin: :lesson(@ancestry, clerk) }
}
