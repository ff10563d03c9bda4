# Notes

## Open questions
None.

## What must always hold
1. A clerk goes by my strokes and their own memory, and never by what I meant or which sign I copied.
2. The same strokes get the same reading, in whatever order I draw them.
3. Every copy has exactly one source, which is an earlier sign for the same good. So every sign leads back to one first picture.
4. History is never rewritten: once I'm told that my sign was made, it stays as I drew it.
5. Every stroke takes time, and I can't get around that by writing two signs at once.
6. I'm paid only when the right good arrives, and nobody else can spend my coins or sign my name.
7. Once I'm told that my picture is up, the wall's sign for that good is my picture or descends from it, until someone pays for another redraw.
8. A redraw that's refused costs me nothing.
9. A lesson does no harm. Afterwards the wall has the same drawings, that clerk reads the taught one rightly, and every clerk still reads rightly each wall sign that they did just before.
10. I pay 5 coins for a lesson that's learned, and one that's refused changes nothing.
11. Only a sign's author can withdraw it.
12. A withdrawal takes that one example out of one memory, and changes nothing else that's saved. One that's refused changes nothing.
13. An order that's read by a replaced sign never changes the drawing on the wall.
14. A withdrawal never takes a clerk's last example of a good.
15. A lesson that I'm told to try first is accepted, if I have the coins and nothing has changed.

## Other rules
- Strokes that continue or overlap one another along a line count as one.
- Likeness counts each step of ink in full if the other drawing has it too, and half if that has a parallel one a peg away. It's rounded down to a whole percent. A clerk brings nothing if no example is at least 50% alike, and prefers the newer example in a tie.
- Clerks learn first pictures, their own lessons, and kept deliveries apart from outdated copies. They may know that a delivery was kept, since that comes after the reading. They're never told what a misread sign meant.
- Abdi, Batnoam and Hanno remember the last 2, 4 and 6 examples of each good. A withdrawal leaves a clerk with one fewer, until they learn another.
- The sign on the wall is the newest that any clerk remembers, from the newest first picture that any remembers a sign of.
- A copy is outdated if, when the clerk reads it, its first picture is older than that of the wall's sign for its good. It's also outdated if the example that the clerk reads it by is of its good and from such an older line, unless it's the very drawing that's on the wall then. It's read, recorded and paid like any other, but no clerk learns it or forgets anything for it, even if it's a scribe's. A trader is told so if it fetches the right good: that the sign has been replaced if the first reason applies, and otherwise that it's more like the old sign.
- If a good gets a new first picture while a trader is writing a redraw of it, theirs is refused when the writing ends, ahead of any other reason. It saves no sign. One that's begun after the other is up is accepted.
- A redraw erases no memory. Old examples stay until newer ones push them out, or they're withdrawn.
- A saved town opens with the wall and memories that it had. If its wall shows an older line than a good's latest picture, neither line is outdated, so a kept copy of the later one takes the wall. A clerk who was saved with no example of a good has none until they learn one.
- An order's source is the sign that was shown with the errand, even if the wall has moved on, unless the player names another sign for that good. A drawing with no likeness at all to its source is refused.
- An order, or a `try` of one, is refused if the clerk at the counter isn't the one whom that connection last showed with an errand, even if it names its source. That comes after every other refusal and before any writing. No warning is given if only the clerk's memory has changed since the errand.
- A misread order is still recorded as a sign. It earns nothing, and the next customer comes. Two customers in a row never want the same good.
- A first picture has no source. It has 5 to 9 strokes, and is refused if it's at least 80% like a remembered example of another good.
- A lesson is a faithful copy in the trader's name, whose source is the wall's sign when the writing began. One clerk learns it as they would a kept delivery, so it goes on the wall and counts as a copy in its line. It earns nothing, and leaves the errand and the sign shown with it as they were. Scribes give no lessons.
- A lesson is checked before the writing and again when it ends, and is refused for the first of these that applies: the wall's sign has a different drawing or first picture than when the writing began; the clerk remembers that very drawing for that good and reads it rightly; the clerk would stop reading another good's wall sign rightly, and the first such good in the wall's order is named; the trader has under 5 coins.
- If the good that's named in such a refusal has the very same drawing on the wall as the lesson, the trader is told to change one of them first. Otherwise they're told to teach that good first if that lesson would be accepted now from a trader with enough coins, and else that the clerk needs a faithful order for it first.
- Ahead of those, `teach` is refused for an unknown clerk or a missing or extra word, then an unknown good, a player who hasn't joined, a pen that's in use, and a good that isn't drawn.
- A withdrawal makes the clerk who learned an order or a lesson forget it. It holds the pen while it's saved, but takes no other time, moves no coins, and makes no sign and no news. The reply names the sign that's then on the wall. The clerk's other examples keep their order, none that was pushed out comes back, and copies of the withdrawn sign stay remembered. It keeps its page and its line in the news, and can still be copied. The trader's errand and the sign shown with it stay as they were.
- `withdraw` is refused for the first of these that applies: it isn't followed by just `#` and digits; the player hasn't joined; their pen is in use; no sign has that number; somebody else made it; it's a first picture; no clerk remembers it; it's the last that's remembered from the wall's line; it's its clerk's only example of that good. As with `copy`, a number that no sign could ever have, such as #0, is refused as soon as the line is read.
- A letter is a wall sign of at most three strokes that all three clerks would read rightly now. It pays as any sign does. `script` counts letters out of the goods that are drawn, and its warnings go by good and then Abdi, Batnoam, Hanno.
- An errand whose clerk would get its sign wrong ends with that warning and the offer of a lesson, even if the lesson would be refused.
- The wall shows three confused pairs: first those that the most clerks would misread now, then the most alike, and then in the wall's order. The figure under a pair is the likeness of the two signs above it.
- Scribes work only while someone is connected and has sent a command. They never cut a sign below three strokes, and they add a stroke to one that's shorter.
- When the server stops, a sign that's being written has about three seconds to be finished. Otherwise it isn't saved, and costs nothing.
- History has no limit: every sign is kept.
- A name is 2 to 10 letters. Its seal is shown once, and a lost one can't be replaced. A name stays taken even if its seal never arrived. One address may try to join 200 times an hour, and the town has room for a million traders.
- A connection is closed after a wrong seal, a line of over 512 bytes, half an hour of silence, a line that takes over five minutes to arrive, or a first line that isn't a command. Later typos are forgiven.
