// The reasons that a command is refused, and what the player is told. A refusal changes nothing.
import ./clerks { Clerk }
import ./goods { Good }

pub type Refusal =
  // What a line says or names
  | unknown_command
  | usage(Text)
  | no_such_good
  | no_such_sign
  | not_drawn(Good)
  | bad_stroke
  | stroke_count(least: Int, most: Int)
  // Signing in
  | bad_name
  | name_taken
  | town_full
  | too_many_joins
  | too_many_tries
  | wrong_seal
  | already_joined
  // Acting as a trader
  | not_joined
  | pen_in_use
  | too_few_coins(price: Int)
  // Orders
  | two_sources
  | no_such_stroke(count: Int)
  | wrong_good(Good)
  | not_a_copy
  | other_clerk(Clerk)
  // Pictures and redraws
  | just_redrawn(Good)
  | already_drawn(Good)
  | too_alike(Good)
  // Lessons
  | just_changed(Good)
  | already_known(Clerk)
  | would_confuse(Clerk, brought: Good, meant: Good, Advice)
  // Withdrawals
  | not_yours
  | first_picture
  | not_remembered
  | last_in_line
  | only_example(Clerk, Good)

// What to do about a lesson that would make its clerk misread the sign for another good.
pub type Advice =
  | change_one   // The two goods have the very same sign.
  | teach_first  // A lesson in the other good would be accepted.
  | order_first  // That would be refused too.

pub fn Refusal.message(self) -> Text {
  match self {
    // What a line says or names
    :unknown_command => "That isn't a command. Type: help"
    :usage(form) => "Write it like this: {form}"
    :no_such_good => "The warehouse has only: {Good.all.map(good => good.name).join(" ")}"
    :no_such_sign => "There's no sign with that number."
    :not_drawn(good) => "Nobody has drawn that yet. Type: picture {good} STROKES"
    :bad_stroke => "A stroke joins two pegs from a1 to e5, across, down or diagonally: a1-c3"
    :stroke_count(least, most) => "That needs {least} to {most} strokes."

    // Signing in
    :bad_name => "A name is 2 to 10 letters from a to z."
    :name_taken => "That name is taken. If it's yours, type: resume NAME SEAL"
    :town_full => "The town has no room for more traders."
    :too_many_joins => "Too many traders have joined from your address. Try again later."
    :too_many_tries => "Too many wrong seals have come from your address. Try again later."
    :wrong_seal => "That name and seal don't match."
    :already_joined => "You're already trading. To be someone else, connect again."

    // Acting as a trader
    :not_joined => "Only a trader can do that. Type: join NAME"
    :pen_in_use => "You have only one pen, and you're writing with it on another connection."
    :too_few_coins(price) => "That costs {price} coins, which is more than you have."

    // Orders
    :two_sources => "A copy is made from just one sign."
    :no_such_stroke(count) => "That sign's strokes are numbered from 1 to {count}."
    :wrong_good(good) => "That's a sign for {good.phrase}, which isn't wanted now. Type: errand"
    :not_a_copy => "That has nothing in common with the sign that you're copying."
    :other_clerk(clerk) => "{clerk.title} is at the counter now. Type: errand"

    // Pictures and redraws
    :just_redrawn(good) => "Someone has just redrawn that. Look at it first: wall {good}"
    :already_drawn(good) => "There's a sign for that. To pay for a new one: redraw {good} STROKES"
    :too_alike(good) => "That's too like a sign for {good.phrase}."

    // Lessons
    :just_changed(good) => "That sign has just changed. Look at it first: wall {good}"
    :already_known(clerk) => "{clerk.title} already knows that sign."
    :would_confuse(clerk, brought, meant, advice) =>
      "{clerk.title} would then bring {brought.phrase} instead of {meant.phrase}. "
        + advice.message(clerk, meant)

    // Withdrawals
    :not_yours => "That sign isn't yours."
    :first_picture => "A first picture can't be withdrawn."
    :not_remembered => "No clerk remembers that sign."
    :last_in_line => "That's the last sign in its line that any clerk remembers, "
      + "so it stays until they learn another."
    :only_example(clerk, good) =>
      "That's all that {clerk.title} knows of {good.phrase}, so it stays until they learn another."
  }
}

fn Advice.message(self, clerk: Clerk, meant: Good) -> Text {
  match self {
    :change_one => "They have the same sign, so change one first."
    :teach_first => "Try first: teach {clerk} {meant}"
    :order_first => "{clerk.title} needs a faithful order for {meant.phrase} first."
  }
}
