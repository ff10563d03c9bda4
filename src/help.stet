// The town's fixed texts.
import ./lessons
import ./letters
import ./pictures

pub const welcome = """
  FROM OX TO LETTER
  In this town, goods are ordered by drawing, and everyone is in a hurry.
  Type `join NAME` to trade, or `help` for the rest.
  """

pub const commands = """
  You order goods by drawing their signs. Each stroke takes a second and costs a
  coin of your pay, so leave out what you dare. The clerk sees only the strokes,
  and brings what they most resemble. If it's right, your sign goes on the wall,
  unless the sign that you copied has been replaced by a redraw. Nor does it go
  up if the clerk finds it more like the old sign, unless it's the very drawing
  that's on the wall.

  A letter is a sign on the wall that has at most {letters.most_strokes} strokes, and that all three
  clerks would read rightly now. A clerk who has fallen behind needs a lesson:
  you write out the wall's sign, and show it to them beside the good.

  If you regret an order or a lesson, withdraw it, which is free. Its clerk
  forgets it, and the wall goes by what's still remembered. A clerk's only
  example of a good has to stay, and so does the last sign that's remembered
  from the line on the wall.

  A stroke joins two pegs, from a1 at the top left to e5, going across, down or
  diagonally. Strokes can be chained, so a1-c3-e1 is a V.

  join NAME              become a trader
  resume NAME SEAL       come back as one
  errand                 see what your customer wants, and the sign for it
  copy                   order it by copying that sign
  copy -2 -5 a1-c3       the same, without strokes 2 and 5, and with a new one
  draw STROKES           order it in your own strokes
  copy #12, draw #12 ... work from sign 12 instead
  try copy -2            see how a `copy` or a `draw` would look
  sketch STROKES         see how any strokes look, as in: sketch a1-c3-e1 c3-c5
  picture GOOD STROKES   draw the first picture of a good, in {pictures.least_strokes} strokes or more
  redraw GOOD STROKES    give a good a new first picture, for {pictures.redraw_price} coins
  teach CLERK GOOD       give a clerk a lesson in the wall's sign, for {lessons.price} coins
  withdraw #12           make the clerk who learned your sign 12 forget it
  wall                   see the signs in use, and the pairs most easily confused
  wall ox, wall #12      see how a sign came down from its first picture
  script                 see which signs are letters, and who would misread any
  clerk NAME             see what Abdi, Batnoam or Hanno remembers
  news                   see the latest orders, and the richest traders
  quit                   leave
  """
