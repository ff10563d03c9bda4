// The rules for a first picture, which starts a new line of signs.
import ./clerks { Example }
import ./drawings { Drawing, likeness, max_strokes }
import ./goods { Good }
import ./refusal { Refusal }

// A picture is careful work. Shorter signs have to be worn down from one.
pub const least_strokes = 5

// The clerks won't be taught that one good's sign, or something this like it, means another.
const too_alike = 80

// Drawing a good that has no sign is free, and replacing its sign costs this.
pub const redraw_price = 20

// The player says whether they mean to replace a sign, so that nobody pays by surprise when
// someone else has just drawn the same good.
pub data Picture { good: Good, drawing: Drawing, is_redraw: Bool }

pub fn Picture.price(self) -> Int {
  if @is_redraw { redraw_price } else { 0 }
}

// Fails unless a trader with `coins` may show this to clerks who remember `examples`.
pub fn Picture.check(self, examples: [Example], coins: Int) {
  // The numbers are written out, so that a change to a constant can't pass unnoticed.
  claim succeeds
    == (5 <= @drawing.stroke_count() <= 9
      and @is_redraw == (any example in examples { example.good == @good })
      and coins >= (if @is_redraw { 20 } else { 0 })
      and every example in examples {
        example.good == @good or likeness(@drawing, example.drawing) < 80
      })

  if not (least_strokes <= @drawing.stroke_count() <= max_strokes) {
    fail Refusal.stroke_count(least_strokes, max_strokes)
  }

  has_sign = examples.any(example => example.good == @good)
  if has_sign and not @is_redraw { fail Refusal.already_drawn(@good) }
  if @is_redraw and not has_sign { fail Refusal.not_drawn(@good) }
  if coins < @price() { fail Refusal.too_few_coins(@price()) }

  for example in examples {
    if example.good != @good and likeness(@drawing, example.drawing) >= too_alike {
      fail Refusal.too_alike(example.good)
    }
  }
}
