# Reviews

## 2027-01-07, at 3f8ffcd
**I found no bug.** All of this was tried on the built server.

- **A separate model**, written in Python: 40 towns, about 15,000 random orders, lessons, pictures, redraws and withdrawals, and 462 restarts by SIGTERM or SIGKILL. Every reading, purse, memory, warning, count of letters and descent agreed, as did every reply to a lesson or a withdrawal.
- **A crowd:** 600 traders and the scribes made 12,522 signs and 1,607 withdrawals, through two kills and a shutdown. No confirmed sign was lost, no withdrawn one came back, every purse added up, and each good's latest picture kept the wall. At another shutdown, all 600 heard of each sign that was saved, and then the goodbye.
- **Odd callers:** lines of 512 and 513 bytes, CRLF, bad UTF-8, huge and signed numbers, HTTP, half-closed sockets, a trader named `founders`, a 201st try at joining, and 20 connections flooding `wall`, which held others up by at most 50 ms.
- **The data folder:** a second server on it is refused, and a link to it works. With each file cut short, changed or removed, the town either opened whole or refused to open. A town saved at cfc146f opened with the same pages.
- **Not tried:** a million traders, a full disk, and the limits of five minutes and half an hour.

### For the owner to decide
I saw each of these, and each looks deliberate. Those that could hurt most come first.

1. **Withdrawals can empty a clerk's memory, for free.** In a new town, for each good, hand Abdi 2 faithful copies, Batnoam 4 and Hanno 6, and then withdraw them all. Abdi and Batnoam were left with no example of anything, so two errands in three couldn't be paid. The 72 orders all earned coins, but the repair takes 12 lessons, or 60 coins, and a newcomer has none. Each step is as the ticket asks. Should a clerk keep their last example of a good?
2. **One withdrawal that the ticket allows is refused.** In that same run, the last copy of each good got "That's the last sign in its line that any clerk remembers…". This is the open question in NOTES.md. Without the refusal, that run would have left the wall empty.
3. **An errand that's already been shown can go wrong with no warning.** In the ticket's worn town, a trader is shown #8 for Abdi. Once #8 and #7 are withdrawn, their faithful `copy` can fetch the wrong good. A lesson can do the same, since it protects only the signs that are on the wall now. In a worn town, hand Batnoam `draw b1-d1 b1-b4 d1-d4` for a door, which is #9, and let a trader be shown #9 for Hanno. Then a copy of #2 takes the wall, and `teach hanno jar` is accepted. That trader's `copy` fetched a jar. Should `copy` warn them before they write?
4. **The wall's "% alike" often isn't the likeness of the two signs above it.** It's the closest that either comes to any remembered example of the other good, which no page says. In the ticket's case 7, once #9 is made, have a trader copy #2 for Hanno. The wall then shows door #10 and jar #8 as "100% alike", though they're plainly different, and 61% alike by the rule in NOTES.md. The two figures differed for 85% of the pairs shown in the random towns. Should the wall explain it?
5. **A withdrawal holds the pen while it's saved.** When one trader sent `withdraw #8` on two connections at once, the second got "You have only one pen, and you're writing with it on another connection.", though nothing was being written. It costs them only another try.

The owner has already settled these, and they behave as NOTES.md says: a connection that drops during `join` leaves the name taken, an errand may offer a lesson that's then refused, and a redraw that an old build lost isn't restored.
