# Notes

## What must always hold
1. A clerk goes by my strokes and their own memory, and never by what I meant or which sign I copied.
2. The same strokes get the same reading, in whatever order I draw them.
3. Every copy has exactly one source, which is an earlier sign for the same good. So every sign leads back to one first picture.
4. History is never rewritten: once I'm told that my sign was made, it stays as I drew it.
5. Every stroke takes time, and I can't get around that by writing two signs at once.
6. I'm paid only when the right good arrives, and nobody else can spend my coins or sign my name.
7. A redraw, a lesson or a withdrawal that's refused costs me nothing, and changes nothing.
8. Once I'm told that my picture is up, the wall's sign for that good is my picture or descends from it, until someone pays for another redraw. An order that's read by a replaced sign never changes the drawing on the wall.
9. I pay 5 coins for a lesson that's learned, and it does no harm. Afterwards the wall has the same drawings, that clerk reads the taught one rightly, and every clerk still reads rightly each wall sign that they did just before.
10. A lesson that I'm told to try first is accepted, if I have the coins and nothing has changed.
11. Only a sign's author can withdraw it. That takes one example out of one memory, never a clerk's last of a good, and changes nothing else that's saved.

## Other rules
These are the ones that neither SPEC.md nor README.md gives.

### Reading
- Strokes that continue or overlap one another along a line count as one.
- Likeness counts each step of ink in full if the other drawing has it too, and half if that has a parallel one a peg away. It's rounded down to a whole percent.
- A clerk may know that a delivery was kept, since that comes after the reading. They're never told what a misread sign meant.

### Orders
- An order's source is the sign that was shown with the errand even if the wall has moved on, and one that the player names has to be for the same good. A drawing with no likeness at all to its source is refused.
- An order, or a `try` of one, is refused if the clerk at the counter isn't the one whom that connection last showed with an errand, even if it names its source. That comes after every other refusal and before any writing. No warning is given if only the clerk's memory has changed since the errand.
- A misread order is still recorded as a sign, and the next customer comes. Two customers in a row never want the same good.
- Whether a copy is outdated is settled when the clerk reads it, and an old sign is one whose first picture is older than that of the wall's sign then. An outdated copy is recorded, and no clerk forgets anything for it, even if it's a scribe's. A trader is told so if it fetches the right good: that the sign has been replaced if its source is old, and otherwise that it's more like the old sign.
- Scribes work only while someone is connected and has sent a command. They never cut a sign below three strokes, they add a stroke to one that's shorter, and they give no lessons.

### Pictures
- A first picture has no source. After a redraw, old examples stay until newer ones push them out, or they're withdrawn.
- A redraw that another has overtaken is refused when the writing ends, ahead of any other reason. One that's begun after the other is up is accepted.

### Lessons
- A lesson's source is the wall's sign when the writing began. It counts as a copy in its line, and earns nothing.
- `teach` is refused for the first of these that applies: an unknown clerk or a missing or extra word; an unknown good; the player hasn't joined; their pen is in use; the good isn't drawn; the three reasons in README.md, in that order; the trader has under 5 coins. Those last four are checked before the writing, and again when it ends.
- A lesson that would make the clerk misread other signs is refused with the name of the first such good, in the wall's order. If that good has the very same drawing on the wall as the lesson, the trader is told to change one of them first. Otherwise they're told to teach that good first if that lesson would be accepted now from a trader with enough coins, and else that the clerk needs a faithful order for it first.
- An errand whose clerk would get its sign wrong ends with that warning and the offer of a lesson, even if the lesson would be refused.

### Withdrawals
- A withdrawal holds the pen while it's saved, and makes no sign and no news. The clerk's other examples keep their order, and they have one fewer until they learn another.
- `withdraw` is refused for the first of these that applies: it isn't followed by just `#` and digits; the player hasn't joined; their pen is in use; no sign has that number; somebody else made it; it's a first picture; no clerk remembers it; it's the last that's remembered from the wall's line; it's its clerk's only example of that good. As with `copy`, a number that no sign could ever have, such as #0, is refused as soon as the line is read.

### Pages
- `script` counts letters out of the goods that are drawn, and its warnings go by good and then Abdi, Batnoam, Hanno.
- The wall shows three confused pairs: first those that the most clerks would misread now, then the most alike, and then in the wall's order. The figure under a pair is the likeness of the two signs above it.

### The server
- A name is 2 to 10 letters, and a lost seal can't be replaced. One address may try to join 200 times an hour.
- A connection is closed after a wrong seal, a line of over 512 bytes, half an hour of silence, a line that takes over five minutes to arrive, or a first line that isn't a command. Later typos are forgiven.
- When the server stops, a sign that's being written has about three seconds to be finished. Otherwise it isn't saved, and costs nothing.
- If a saved town's wall shows an older line than a good's latest picture, neither line is outdated, so a kept copy of the later one takes the wall. A clerk who was saved with no example of a good has none until they learn one.
