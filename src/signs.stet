// A sign is one drawing that somebody made for a good.
import ./clerks { Clerk, SignId }
import ./drawings { Drawing }
import ./goods { Good }
import ./refusal { Refusal }
import ./traders { Name }

pub type Author = founders | trader(Name)

// Only a trader's name is all in lower case, so a trader can't pass for anyone else.
pub fn Author.title(self) -> Text {
  match self {
    :founders => "Founders"
    :trader(name) => name
  }
}

// What a clerk fetched for a sign, or none if they couldn't read it.
pub data Delivery { clerk: Clerk, good: Good? }

// Every sign but a first picture is a copy, which was handed to a clerk as an order.
pub type Origin = picture | copied(source: SignId, Delivery)

// `good` is what the author meant.
pub data Sign { good: Good, drawing: Drawing, author: Author, origin: Origin }

pub fn Sign.source(self) -> SignId? {
  if @origin is :copied(source, _) { source } else { none }
}

// Fails unless the drawing can count as a copy of this sign, however poor a one.
pub fn Sign.check_copy(self, drawing: Drawing) {
  drawing.check_size()
  if drawings.likeness(drawing, @drawing) == 0 { fail Refusal.not_a_copy }
}
