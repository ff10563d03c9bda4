# From Ox to Letter
A market town whose written signs wear down through hurried copying, until careful pictures become a shared script. It's a TCP server, and you play it with any line-by-line client.

      \ . . . /    . . . . .    . . . . .
       \     /
      --+---+--    --+---+--    ------+--
        |   |        |   |            |
      . | . | . => . | . | . => . . . | .
        |   |        |   |            |
      . +---+ .    . +---+ .    . +---+ .
         \ /          \ /          \ /
      . . + . .    . . + . .    . . + . .

## Running it
    stet build
    tmp/main --listen 127.0.0.1:7000

Then connect, as with `nc 127.0.0.1 7000`. The town is saved in ./data, or in the folder that `--data` names. With `--no-scribes`, only players copy signs. Nothing is encrypted, so someone who can watch the network can take a trader's seal.

## Playing
    join ann
    try copy -1 -2
    copy -1 -2
    picture wheel a3-c1-e3-c5-a3 a3-e3 c1-c5
    wall
    wall ox
    help

A customer asks you for a good, and you order it by copying its sign. A sign is 1 to 9 straight strokes between the pegs of a five by five grid. Each stroke takes a second, and the customer pays 10 coins less one for each. So `copy -1 -2`, which leaves two strokes out, is quicker and pays better, as long as the right good arrives.

The clerk at the counter compares your strokes with the examples that they remember, and brings whatever is closest. If it's right, they remember your sign, and it goes on the wall for the next person to copy. The three clerks see different orders, so a shortcut that Abdi has got used to may fetch an ox from Hanno. `clerk hanno` shows what he knows. Three town scribes order goods too, and are no more patient than you.

Six goods start with a picture, and ten wait for a player to draw them. For 20 coins, `redraw` starts a good again from a picture of your own. `wall` shows every sign beside its first picture, and the pairs most easily confused. `wall ox` shows each change in between, and who made it.

## What's proved
- What a clerk brings depends only on the drawing and that clerk's memory. It's the good of an example that no other is closer to, or nothing if none is close enough. The measure of closeness, ties, and what a clerk learns and forgets are only tested.
- The same strokes in another order get the same reading. Turning a typed line into strokes is only tested.
- An order is recorded as it was drawn, with the one source that it named. That source is an earlier sign for the same good, and no saved sign is ever changed or removed.
- An order earns 10 coins less one for each stroke if the customer's good arrives, and otherwise nothing. A redraw costs 20, and any other picture is free. None of these touches another trader's coins. Counting the strokes is only tested.
- A name never passes to another seal. Checking the seal at sign-in is only tested.

The rules about sources, saved signs and names are also checked before each save. The proofs take the library's store on trust.

Everything else is only tested. That includes the time that strokes take, the scribes, the wall, players who act at once, and that a confirmed sign survives a crash.

## The code
All of it is in src/.
- **Ink:** strokes and drawings, and art, which shows them as text.
- **Rules, which never wait:** goods, clerks, signs, pictures, traders and scribes. state joins them up, and is what's saved.
- **What players read:** counter, wall, descent, confusions, news, help and refusal.
- **The server:** main starts it, talk runs a connection, protocol and designs read a line, and session carries it out, with seals and dice. scriptorium runs the scribes, and crowd knows who is in town.
