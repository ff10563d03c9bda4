# From Ox to Letter
A market town whose written signs wear down through hurried copying, until careful pictures become a shared script. It's a TCP server, and you play it with any line-by-line client.

      \ . . . /    . . . . .    . . . . .
       \     /
      --+---+--    --+---+--    ------+--
        |   |        |   |            |
      . | . | . => . | . | . => . . . | .
        |   |        |   |            |
      . +---+ .    . +---+ .    . +---+ .
         \ /          \ /          \ /
      . . + . .    . . + . .    . . + . .

## Running it
    stet build
    tmp/main --listen 127.0.0.1:7000

Then connect, as with `nc 127.0.0.1 7000`. The town is saved in ./data, or in the folder that `--data` names. With `--no-scribes`, only players copy signs. Nothing is encrypted, so someone who can watch the network can take a trader's seal.

History has no limit, so the folder keeps growing. Allow about 100 bytes of disk for each sign, on top of the store's reserve, which starts at 50 MB and can grow to 350 MB. A town with a million and a half signs took a little over 200 MB in all.

A town that was saved before there were lessons opens with all that it had. Going back to a build from that time takes a copy of the folder from before the upgrade.

## Playing
    join ann
    try copy -1 -2
    copy -1 -2
    picture wheel a3-c1-e3-c5-a3 a3-e3 c1-c5
    wall
    wall ox
    script
    teach hanno jar
    withdraw #8
    help

`join` shows you a seal, once, with which you come back. If your connection drops before the seal arrives, the name stays taken, so pick another.

A customer asks you for a good, and you order it by copying its sign. A sign is 1 to 9 straight strokes between the pegs of a five by five grid. Each stroke takes a second, and the customer pays 10 coins less one for each. So `copy -1 -2`, which leaves two strokes out, is quicker and pays better, as long as the right good arrives.

The clerk at the counter compares your strokes with the examples that they remember, and brings whatever is closest. If it's right, and your copy isn't outdated by a redraw, they remember yours, and it goes on the wall for the next person to copy. The three clerks see different orders, so a shortcut that Abdi has got used to may fetch an ox from Hanno. `clerk hanno` shows what he knows. Three town scribes order goods too, and are no more patient than you.

Six goods start with a picture, and ten wait for a player to draw them. For 20 coins, `redraw` starts a good again from a picture of your own. Copies of the old sign are then outdated: they're still read and paid for, but no clerk learns them, so your picture's line keeps the wall until the next redraw. An order is also outdated if its clerk reads it by an old sign for that good, whichever sign it was copied from, unless it's the very drawing that's on the wall. If someone else's redraw of that good goes up while you're writing yours, yours is refused and costs nothing. `wall` shows every sign beside its first picture, and the pairs most easily confused. `wall ox` shows each change in between, and who made it.

A clerk learns an order only if they read it rightly, so one who falls behind needs a lesson. `teach hanno jar` writes out the wall's sign for the jar, at a second a stroke, and shows it to Hanno beside a jar. That costs 5 coins, and makes a new sign in your name, which Hanno alone learns and which goes on the wall. A lesson is refused, for free, if the wall's sign changes while you write, if the clerk already knows it, or if it would make them misread another good's sign that they can read now. In that last case you're told to change one sign if the two are the same. Otherwise you're told to teach the other good first or, if that lesson would be refused too, to hand that clerk a faithful order for it. An errand suggests a lesson when its clerk would get its sign wrong.

If you regret an order or a lesson, `withdraw #8` makes the clerk who learned it forget it. That takes no time, and neither costs nor returns coins. The wall then shows the newest sign that's still remembered from the same line, and the reply names it. Nothing that your sign pushed out comes back, and copies that were made from it are still remembered. It keeps its page and its line in `news`, and can still be copied. You can't withdraw somebody else's sign, a first picture, or one that no clerk remembers. Nor can you withdraw a clerk's only example of a good, or the last sign that any clerk remembers from the line on the wall, until they learn another.

A letter is a sign on the wall that has at most three strokes, and that all three clerks would read rightly now. It pays as any sign does, and stops being a letter when that's no longer true. `script` shows the signs in use, marks and counts the letters, and warns of each clerk who would get a sign wrong.

## What's proved
**Reading**
- An order is read only by the clerk that you were last shown with an errand on that connection. It's only tested that one for another clerk is refused before any writing, and that nothing but an errand changes whom you expect.
- What a clerk brings depends only on the drawing and that clerk's memory. It's the good of the closest example, and the newest in a tie, or nothing if none is at least 50% alike.
- The same strokes in another order get the same reading. So do two accepted `copy` lines, or two `draw` lines, that give the same strokes and numbers, however the strokes are ordered, reversed or chained. It's only tested that if one such line is accepted then so is the other, and that a long stroke may be typed in pieces.

**Learning**
- Every clerk learns a first picture. An order is learned only by the clerk who read it, as the good that they read, and only if the delivery is kept. A lesson is learned only by the clerk that it's for. No change to the town can put anything else in a memory. An outdated copy leaves every memory as it was.
- A memory runs from its newest sign to its oldest, which settles ties. No change to the town reorders one.
- When a clerk learns a sign, it pushes out the oldest example of that good if Abdi already has 2, Batnoam 4 or Hanno 6. Apart from a withdrawal, a clerk never forgets an example unless they're left with that many of its good.

**Lessons and letters**
- A lesson does no harm to the signs on the wall. Afterwards the wall has the same drawings, that clerk reads the taught one rightly, and every clerk still reads rightly each wall sign that they did just before. A sign that has left the wall isn't protected, even if it was shown with your errand.
- A lesson that's given is learned, costs its trader 5 coins, and leaves their errand and its sign alone. One that's refused changes nothing. No change to the town makes a lesson that isn't a faithful copy, or that no trader pays for.
- When the writing ends, a lesson is refused just when one of these is true: the wall's sign has a different drawing or first picture now; the clerk already remembers that drawing for that good and reads it rightly; they would stop reading another wall sign rightly; or the trader has under 5 coins. It's only tested that these are also checked before the writing, and that the lesson copies the sign that was on the wall then.
- A lesson that a refusal tells you to try first passes those rules, if you have the coins and nothing has changed. It's only tested that you're told of it whenever it would.
- A sign counts as a letter just when it has at most three strokes and all three clerks would read it rightly.

**Withdrawals**
- Only a sign's author can withdraw it, on a connection that's signed in as them, and never if it's a first picture.
- Once they have their pen, the town lets them withdraw any copy of theirs that a clerk remembers, unless it's that clerk's only example of its good, or the last one remembered from the line on the wall.
- No change to the town takes a clerk's last example of a good.
- A withdrawal takes that one example out of one memory, keeps the others in order, and changes nothing else that's saved. One that's refused changes nothing. It has no pause for writing, and doesn't change which sign you were shown with your errand.
- Afterwards every good that had a sign on the wall still has one, from the same first picture. Unlike a lesson, a withdrawal may leave a clerk unable to read it. It's only tested that no second clerk remembers the withdrawn sign.

**The wall**
- A line is a first picture and all that descends from it. A good's sign on the wall is the newest one that any clerk remembers, from the newest line that any remembers.
- A new first picture goes on the wall, and no change to the town takes the wall back to an earlier line.
- An order that's read by a replaced sign never changes a drawing on the wall, whether it's a trader's or a scribe's. That doesn't stop a clerk who has forgotten the old sign from learning one like it.
- An order is outdated just when its source's line has been replaced, or it's read by a replaced sign for its own good and isn't the drawing on the wall.

**Sources and history**
- An order is recorded as it was drawn, with one source: the sign that you named, or else the one that you were last shown with an errand on that connection. It's only tested that an errand shows the wall's sign, that no other command changes which sign you'll copy, and which sign a scribe copies.
- A source is an earlier sign for the same good, and a copy has the same first picture as its source. No saved sign is ever changed or removed.
- A picture of a good that has no sign yet is accepted just when it has 5 to 9 strokes, and is less than 80% like every remembered example of another good. A redraw also needs 20 coins, and is refused if another picture of that good has gone up meanwhile. It's only tested that "meanwhile" starts when the writing does. A picture or a redraw that's refused changes nothing.

**Time**
- A trader's or a scribe's order, a picture, a redraw and a lesson are each saved only after a pause of a second for each stroke. A trader holds their pen from before that pause until they save, and a pen that's out isn't handed out again.
- It's only tested that the pause really sleeps, and that the pen comes back. The proof covers orders, pictures and lessons, and wouldn't cover a new way to make a sign.

**Coins and names**
- An order earns 10 coins less one for each stroke if the customer's good arrives, and otherwise nothing. A redraw costs 20, any other picture is free, and a lesson costs 5. No change to the town moves a trader's coins except for such a sign in their own name.
- A connection orders, draws, teaches and withdraws only in the name that it signed in with, and a scribe only in their own. Signing in takes a new name, or a seal whose hash is the one that was saved. A name never passes to another seal.
- A new seal is 16 bytes from the system's random source, in hex. Joining saves only its hash. Within the limit on an address's joins, the town takes any free name until it has a million traders.

**Where all of these stop**
- Only `copy` and `draw` are proved to be understood as you typed them. For every other command that's only tested: for example, that `withdraw #8` means sign 8, that `teach hanno jar` means that clerk and that good, and that `picture` isn't taken for a paid `redraw`.
- What you're told is only tested. That includes the pages, the warnings, the sign that a withdrawal's reply names, and which reason a refusal gives.
- Measuring likeness, and counting and numbering a drawing's strokes, are only tested.
- Four rules are proved only for a town that began as a new one under today's rules: that memories stay in order, that a new picture goes on the wall and its line stays there, that an order that's read by a replaced sign leaves the wall's drawings alone, and that a lesson does too. Nothing checks them when an older town is opened.
- The proofs take the library's store, SHA-256 and random source on trust, and don't rule out a panic.

Three rules are also checked before each save: that a source is an earlier sign for the same good, that saved signs don't change, and that a name keeps its seal.

## What's only tested
- A seal is shown once, and reaches no other player, the log or the disk. Towns that differ in one seal show the same wall, news and errands.
- The limits on joins, silence and the length of a line.
- How the scribes copy, and what the customers ask for.
- Valid commands are accepted, players can act at once, and a confirmed sign or withdrawal survives a crash.
- At a shutdown, a trader who is writing hears of their sign if it was saved, and then that the market is closing.

A seal is hard to guess only because it's 128 random bits. Guesses of the right length aren't slowed down.

## The code
All of it is in src/.
- **Ink:** strokes and drawings, and art, which shows them as text.
- **Rules, which never wait:** goods, clerks, signs, pictures, lessons, letters, traders and scribes. state joins them up, and is what's saved. Its part teaching gives a lesson, its part withdrawing takes a copy back, and its part changes has what's proved of every change.
- **What players read:** counter, wall, descent, confusions, news, help and refusal.
- **The server:** main starts it, talk runs a connection, protocol and designs read a line, and session carries it out, with seals and dice. scriptorium runs the scribes, and crowd knows who is in town.
