# Reviews

## 2027-01-07, at 3f8ffcd
**I found no bug.** All of this was tried on the built server.

- **A separate model**, written in Python: 40 towns, about 15,000 random orders, lessons, pictures, redraws and withdrawals, and 462 restarts by SIGTERM or SIGKILL. Every reading, purse, memory, warning, count of letters and descent agreed, as did every reply to a lesson or a withdrawal.
- **A crowd:** 600 traders and the scribes made 12,522 signs and 1,607 withdrawals, through two kills and a shutdown. No confirmed sign was lost, no withdrawn one came back, every purse added up, and each good's latest picture kept the wall. At another shutdown, all 600 heard of each sign that was saved, and then the goodbye.
- **Odd callers:** lines of 512 and 513 bytes, CRLF, bad UTF-8, huge and signed numbers, HTTP, half-closed sockets, a trader named `founders`, a 201st try at joining, and 20 connections flooding `wall`, which held others up by at most 50 ms.
- **The data folder:** a second server on it is refused, and a link to it works. With each file cut short, changed or removed, the town either opened whole or refused to open. A town saved at cfc146f opened with the same pages.
- **Not tried:** a million traders, a full disk, and the limits of five minutes and half an hour.

### For the owner to decide
I saw each of these, and each looks deliberate. Those that could hurt most come first.

1. **Withdrawals can empty a clerk's memory, for free.** In a new town, for each good, hand Abdi 2 faithful copies, Batnoam 4 and Hanno 6, and then withdraw them all. Abdi and Batnoam were left with no example of anything, so two errands in three couldn't be paid. The 72 orders all earned coins, but the repair takes 12 lessons, or 60 coins, and a newcomer has none. Each step is as the ticket asks. Should a clerk keep their last example of a good?
2. **One withdrawal that the ticket allows is refused.** In that same run, the last copy of each good got "That's the last sign in its line that any clerk remembers…". This is the open question in NOTES.md. Without the refusal, that run would have left the wall empty.
3. **An errand that's already been shown can go wrong with no warning.** In the ticket's worn town, a trader is shown #8 for Abdi. Once #8 and #7 are withdrawn, their faithful `copy` can fetch the wrong good. A lesson can do the same, since it protects only the signs that are on the wall now. In a worn town, hand Batnoam `draw b1-d1 b1-b4 d1-d4` for a door, which is #9, and let a trader be shown #9 for Hanno. Then a copy of #2 takes the wall, and `teach hanno jar` is accepted. That trader's `copy` fetched a jar. Should `copy` warn them before they write?
4. **The wall's "% alike" often isn't the likeness of the two signs above it.** It's the closest that either comes to any remembered example of the other good, which no page says. In the ticket's case 7, once #9 is made, have a trader copy #2 for Hanno. The wall then shows door #10 and jar #8 as "100% alike", though they're plainly different, and 61% alike by the rule in NOTES.md. The two figures differed for 85% of the pairs shown in the random towns. Should the wall explain it?
5. **A withdrawal holds the pen while it's saved.** When one trader sent `withdraw #8` on two connections at once, the second got "You have only one pen, and you're writing with it on another connection.", though nothing was being written. It costs them only another try.

The owner has already settled these, and they behave as NOTES.md says: a connection that drops during `join` leaves the name taken, an errand may offer a lesson that's then refused, and a redraw that an old build lost isn't restored.

## 2027-01-07, at 08a91fb
**I found no bug.** I looked where the review above didn't. All but the scribes' long run was on the built server.

- **The time limits, in real time:** silence closed a connection at 30 minutes, and half a line at 5. A line begun at 29:50 and ended 30 seconds later was carried out, as were 150 `copy` lines sent at once, which took 13 minutes. A last line with no newline isn't run.
- **A million traders:** exactly that many could join, in a minute, with 100 MB of memory. After a kill the town opened in half a second, and all 1,000 seals that I tried still worked.
- **A long history:** 6,000 traders and the scribes made 2.2 million signs, through five kills and a shutdown. Every purse added up, and 100,000 sampled signs had the right author, source and strokes. Pages took under a millisecond, and the folder took 255 MB, as README.md says.
- **Failing writes, and a folder that's removed, moved or replaced while in use:** each order was refused with "nothing was done". Once writes worked again, so did trading, and the purses were right after a kill. A limit on file size stood in for a full disk.
- **Other builds:** a town saved at d8defe3, whose wall had gone back to an old line, opened with the same pages, and a kept copy of the later line took the wall and held it through withdrawals. That build refused a town with a lesson, and left it whole. A new server took over from one with 100 writers, and each was paid just what they were told.
- **The pages:** 30,000 random sketches had the right ink and stroke numbers, or were refused for having too many strokes. Following the pages of a descent gave each change once and in order, at every length from 2 to 36 changes.
- **Scribes alone,** in a test: in three towns of 30,000 orders each, every wall sign kept 3 to 9 strokes.
- **Callers:** one address that filled the market didn't keep another out, 300 wrong seals didn't lock their trader out, and a connection that was reset while writing gave its pen back.
- **Not tried:** a disk that's really full, a power cut, and IPv6.

### For the owner to decide
I saw each of these, and each follows the rules as they're written. Those that could hurt most come first. The five above are still open.

1. **One order can put the old drawing back over a paid redraw.** In a new town, pay 20 coins for `redraw ox a1-a5 c1-c5 e1-e5 a1-e1 a3-e3`. A newcomer who's shown the new ox then sends the founders' one: `draw a1-b2 e1-d2 a2-e2 b2-b4-c5-d4-d2 b4-d4`. Abdi still remembered that, so he brought an ox, the newcomer earned 2 coins, and the wall had the old ox again, stroke for stroke, as "copy 1" of the new picture. Rule 7 holds, since its source is the new picture. But the payer sees what the ticket "Make a paid redraw last" complained of, and anyone who draws the old sign from habit can cause it. Should an order count as outdated when its clerk read it by an example from an older line?
2. **"Try first" can go round in a circle, so that a clerk can't be taught.** In a new town without scribes, hand in these four orders, which are all kept: Hanno `draw a1-e1 e3-c5` for a jar, Hanno `draw a2-d2 d3-d5` for an ox, Batnoam `draw b1-e1 d1-d5` for a door, and Hanno `draw a1-e1` for a jar. Abdi can't read the jar now, and an errand offers `teach abdi jar`. That gets "Try first: teach abdi door", which gets "Try first: teach abdi ox", which gets "Try first: teach abdi door". So every lesson that Abdi could be given is refused. It costs no coins, and the way out that I found is one that no reply mentions: after a faithful order for a door with Abdi at the counter, the jar's lesson was accepted. Should "Try first" name only a lesson that would be accepted?
3. **An order can go to a clerk that its errand didn't name.** A trader's second connection was shown an ox for Batnoam. They ran errands on the first until an ox was wanted again, and then `copy` on the second went to Hanno, with no warning. It was paid, but a shortcut that was chosen for Batnoam might not be. Should it be refused, as it is when the good has changed?
