# From Ox to Letter
This is a game for any number of players, about how pictures turn into writing. You're a trader in a market town, and you order goods by drawing their signs. Everyone is in a hurry, so the signs wear down as they're copied, until careful pictures become a shared script. The program is a TCP server, and you play it with any line-by-line client.

      \ . . . /    . . . . .    . . . . .
       \     /
      --+---+--    --+---+--    ------+--
        |   |        |   |            |
      . | . | . => . | . | . => . . . | .
        |   |        |   |            |
      . +---+ .    . +---+ .    . +---+ .
         \ /          \ /          \ /
      . . + . .    . . + . .    . . + . .

This is the sign for an ox as it wears down. Its first picture is on the left. One copy leaves out the horns, and the next leaves out a side of the head.

## Starting a town
Build the server and start it:

    stet build
    tmp/main --listen 127.0.0.1:7000 --no-scribes

Then connect from another terminal, as with `nc 127.0.0.1 7000`. Without `--no-scribes`, three town scribes order goods too, and are no more patient than you.

## Your first order
This is a first game in a new town without scribes. You type what follows each `>`, and `[...]` stands for a drawing or other lines that are left out.

    > join ann
    Welcome, ann. To come back another day, keep this line:
      resume ann 21bb65d3a9d49011739adcff7c16f218

    A customer wants a fish, and Abdi is at the counter. The wall has #3:
    [...]
    You have 0 coins. Type `copy` to earn 3, or leave strokes out, as in `copy -1`.

    > try copy -1
    [...]
    That would earn 4 coins, if the clerk reads it as you mean it.

    > copy -1
    You write 6 strokes...
    Abdi reads #7 and brings a fish. You earn 4 coins.
    [...]

    > wall #7
    #7 was copied from #3 by ann, to order a fish. Abdi brought a fish.
    [...]

    > withdraw #7
    Abdi forgets #7. The wall has #3 for a fish.

    > picture wheel a3-c1-e3-c5-a3 a3-e3 c1-c5
    You write 6 strokes...
    [...]
    You show the clerks #8 beside a wheel, and it goes up on the wall.

    > quit
    Farewell.

Ann previews a copy that leaves out stroke 1, hands it in, looks at its page, takes it back, and then draws the town's first wheel. Your customer is chosen at random, so the good, the clerk, the sign that you copy (#3 here), its strokes and your pay may all differ. Your signs will still be #7 and #8, and the wheel's reply will be the same.

The long number is your seal, which is different for each trader and is shown only once. If your connection drops before it arrives, the name stays taken, so pick another. `help` lists every command.

## How the town works
A sign is 1 to 9 straight strokes between the pegs of a five by five grid, from a1 at the top left to e5. Your errand is to order the good that your customer wants, by copying its sign with `copy` or writing your own with `draw`. Each stroke takes a second, and the customer pays 10 coins less one for each. So leaving strokes out is quicker and pays better, as long as the right good arrives.

The clerk at the counter compares your strokes with the examples that they remember, and brings whatever is closest. If it's right, they learn your sign, and it goes on the wall for the next person to copy. Abdi, Batnoam and Hanno remember the last 2, 4 and 6 examples of each good. They see different orders, so a shortcut that Abdi has got used to may fetch an ox from Hanno. `clerk hanno` shows what he knows.

Six goods start with a first picture, and ten wait for a player to draw one, which is free. A first picture and all the copies that descend from it are called a line. `wall` shows each good's sign beside its first picture, and the pairs most easily confused. `wall ox` shows each change in between, and who made it.

A letter is a sign on the wall that has at most three strokes, and that all three clerks would read rightly now. It pays as any sign does. `script` marks and counts the letters, and warns of each clerk who would get a sign wrong.

### Lessons
A clerk learns an order only if they read it rightly, so one who falls behind needs a lesson, and your errand then suggests one. Suppose that the jar has worn down while Hanno wasn't looking. `teach hanno jar` writes out the wall's sign for the jar, at a second a stroke, and shows it to him. That costs 5 coins, and makes a faithful copy in your name, which Hanno alone learns and which goes on the wall.

A lesson is refused, for free, if the wall's sign gets a different drawing or first picture while you write, if the clerk already remembers that drawing for that good and reads it rightly, or if it would make them misread another sign on the wall that they can read now. In that last case, you're told what to do first.

### Withdrawals
If you regret an order or a lesson, `withdraw` makes the clerk who learned it forget it. That takes no time, and neither costs nor returns coins. The reply names the sign that the wall has then. Nothing that your sign pushed out comes back, and copies that were made from it are still remembered. It keeps its page and its line in `news`, and can still be copied. A clerk's only example of a good has to stay until they learn another.

### Redraws
For 20 coins, `redraw` starts a new line for a good, from a picture of your own. Copies of the old sign are then outdated. They're still read and paid for, but no clerk learns them, so your line keeps the wall until the next redraw. An order is also outdated if its clerk reads it by an old sign for that good, whichever sign it was copied from, unless it's the very drawing that's on the wall. If someone else's redraw of that good goes up while you're writing yours, yours is refused and costs nothing.

NOTES.md has the finer rules.

## Keeping a town
The town is saved in ./data, or in the folder that `--data` names. Every sign is kept, so the folder keeps growing. Allow about 100 bytes of disk for each sign, on top of the store's reserve, which starts at 50 MB and can grow to 350 MB. A town with a million and a half signs took a little over 200 MB in all.

A town that an older build saved opens with all that it had. To go back to a build from before there were lessons, you need a copy of the folder from before the upgrade.

Nothing is encrypted, so someone who can watch the network can take a trader's seal. A seal is hard to guess only because it's 128 random bits, and guesses of the right length aren't slowed down.

## What's proved
These rules are proved for every input, within the limits that follow them.

**Reading and learning**
- What a clerk brings depends only on the drawing and their own memory. It's the good of the closest example, and the newest in a tie, or nothing if none is at least 50% alike.
- The same strokes in another order get the same reading. So do two accepted `copy` lines, or two `draw` lines, with the same strokes and numbers.
- An order is read only by the clerk that your connection last showed with an errand.
- A clerk learns first pictures, their own lessons, and orders that they read rightly and that aren't outdated. They learn nothing else.
- A new example pushes out the oldest of its good if the clerk already has their 2, 4 or 6. Apart from withdrawals, they forget only when they're left with that many. Nothing takes their last example of a good. Nothing reorders a memory (†).

**The wall and history**
- A good's sign on the wall is the newest that any clerk remembers, from the newest line that any remembers. A new picture goes up, and the wall never goes back to an earlier line (†).
- Orders are outdated, and signs are letters, just as described above. An order that's read by a replaced sign never changes a drawing on the wall (†).
- Your order is recorded as it was drawn, and its source is the sign that you named, or else the one that your connection last showed with an errand.
- A copy's source is an earlier sign for the same good, in the same line. No saved sign is changed or removed.
- A picture of a good that has no sign is accepted just when it has 5 to 9 strokes, and is less than 80% like every remembered example of another good. A redraw also needs 20 coins, and no other picture of that good to have gone up meanwhile.

**Lessons and withdrawals**
- A lesson is a faithful copy. When the writing ends, it's refused just for the three reasons above, or for lack of 5 coins. One that you're told to try first passes, if you have the coins and nothing has changed.
- After a lesson, the wall has the same drawings (†), that clerk reads the taught one rightly, and every clerk still reads rightly each wall sign that they did before.
- Only a sign's author can withdraw it, and never a first picture. With their pen free, they can withdraw any remembered copy, except a clerk's only example of a good or the last one remembered from the wall's line.
- A withdrawal takes one example out of one memory, and changes nothing else that's saved. Every good keeps a sign on the wall, from the same line.
- Neither one changes your errand or the sign that was shown with it. A picture, a redraw, a lesson or a withdrawal that's refused changes nothing.

**Time, coins and names**
- An order, a picture or a lesson is saved only after a pause of a second for each stroke. A trader holds their one pen throughout, and a pen that's out isn't handed out again.
- An order earns its pay just when the right good arrives. Only a trader's own orders, redraws and lessons move their coins, by the amounts above.
- A connection orders, draws, teaches and withdraws only in the name that it signed in with, and a scribe orders only in their own. Signing in takes a new name or that name's seal, and a name never passes to another seal.
- A seal is 16 random bytes, and joining saves only its hash. Within the limit on an address's joins, the town takes any free name until it has a million traders.

**The limits of the proofs**
- What's marked † is proved only for a town that began as a new one under today's rules. Nothing checks it when an older town is opened.
- A lesson protects only the signs on the wall, and not one that has left it since your errand. A withdrawal may leave a clerk unable to read the wall's sign. A clerk who has forgotten a replaced sign can learn one like it.
- The proof about time wouldn't cover a new way to make a sign.
- The proofs take the library's store, SHA-256 and random source on trust, and don't rule out a panic.

The rules that a source is an earlier sign for the same good, that saved signs don't change, and that a name keeps its seal are also checked before each save.

## What's only tested
The tests check these things. The rules above rely on several of them.
- **What you type.** Valid commands are accepted, however their strokes are ordered, and mean what they say, so that `withdraw #8` means sign 8. A long stroke may be typed in pieces. Of all the commands, the proofs cover just the meaning of an accepted `copy` or `draw`.
- **What you're told.** This covers every page, warning and reply, which reason a refusal gives, and that you're told to try a lesson first whenever it would pass.
- **Drawings.** Likeness is measured rightly, and strokes are counted and numbered rightly.
- **Errands.** An errand shows the wall's sign, and nothing else changes which sign and clerk you expect. How customers choose, and what and how the scribes copy, are only tested too.
- **Writing.** An order, a picture or a lesson is also checked before the writing. A lesson copies the sign that was on the wall when the writing began, and a redraw's "meanwhile" starts then. The pause really sleeps, and the pen comes back.
- **Withdrawals.** No second clerk remembers a withdrawn sign.
- **Seals.** A seal is shown once, and reaches no other player, the log or the disk. No page depends on one.
- **The server.** Players can act at once, the limits on joins, silence and long lines hold, and a confirmed sign or withdrawal survives a crash. At a shutdown, a writer hears of their sign if it was saved, and then that the market is closing.

## The code
The program is in src/.
- **Ink** is in strokes and drawings, and art shows it as text.
- **The rules,** which never wait, are in goods, clerks, signs, pictures, lessons, letters, traders and scribes.
- **The town** is in state, which says what's saved and what every change has to keep. Its parts joining, errands, ordering, picturing, teaching and withdrawing each make one kind of change. Its part remembering has what clerks learn and the wall's signs, and its part changes has what's proved of every change.
- **What players read** is in counter, wall, descent, confusions, news, help and refusal.
- **The server** starts in main. talk runs a connection, protocol and designs read a line, and session carries it out, with seals and dice. scriptorium runs the scribes, and crowd knows who is in town.

A module's tests are beside it, and share helpers.tests. The tests in src/scenes/ play the whole server on a simulated network and disk, with a file for each subject. They start it with main.tests, and talk to it with scenes/players.tests. test/run.stet runs the built server with a crowd. `stet prove` checks the proofs, and `stet test --scripts` runs all the tests.
