# Notes

## Rules that must always hold
My *share* is 1/n of what the whole stretch is worth to me.

1. The pieces cover the stretch exactly. Nothing is left over, and nothing is given twice.
2. Every claimant gets one piece, which is connected and longer than nothing. With slots, every cut is on a boundary, so a piece has at least one slot.
3. By any values that fit my answers, and whatever the others answer:
   - Without slots, my piece is worth at least my share, with a wanted length too. Nothing is lost to rounding.
   - With slots, I'm never short by more than the worth of the one slot outside my piece that I value most.
4. An answer that contradicts my earlier ones is refused, and changes nothing. An answer that doesn't is never refused.
5. I'm only asked what a span is worth, or where I'd put a mark. The record has just the answers that were accepted, in order.
6. Every worth that's reported for me is what my answers imply, and with `divide`, what my curve gives. My row of `worths` adds up to my whole. My shortfall is my share less my piece's worth, or zero if I have my share.
7. No answer, mine or anyone else's, can crash a division, and its questions come to an end.
8. With slots, if anyone values the stretch, whoever values it at nothing gets exactly one slot. If only one claimant values it, they're never short.
9. Resuming never takes an answer for another question, or from another claimant, than the record says. A record that's refused changes nothing.
10. With a high enough limit on digits, every saved record reads back exactly, and resuming with the same arguments goes on as if the division had never stopped.

## Other rules

### Questions and answers
- Worth adds up along the line, is never negative, and no single position has any. Answers contradict each other if no such values fit them all.
- Everyone values the whole stretch first, in order of their numbers. After that, the leftmost part is finished before the next is begun.
- Nobody is asked for a worth that their answers already fix, so the record doesn't have it.
- `divide` ignores any part of a curve that's outside the stretch. A curve's own `worth` and `mark` count what's outside the curve as worth nothing, and `mark` returns none if no position has that worth.
- A curve has no answer to a mark that asks for less than 0, or for more than its part is worth.

### Marks
- Half of a part's claimants go left, and the extra one too if their number is odd. They're those with the earliest marks, wherever the cut then falls. Of equal marks, the one that was made first goes left, and a mark that isn't asked for is made in its claimant's turn.
- A mark asks for the part's worth to that claimant, times the fraction of its claimants who go left. Where a worthless span makes many marks true, any of them is accepted, and a curve gives the first.
- With slots, a mark asks for no more than the part's worth to that claimant less one of their shares for each claimant on the right side. If that's zero or less, they aren't asked, and their mark is the part's start, unless the next rule applies.
- Someone who values the whole at nothing is asked no more, and their marks divide each part by length. With slots, such a mark moves to the nearest boundary, or the later of two equally near, and then just far enough to leave each side a slot for each of its claimants. There, a side that has only such claimants gets just one slot for each, if anyone on the other side values the whole.

### Cuts
- Without slots or a wanted length, the cut is the last mark that goes left.
- With a wanted length, it starts at that mark, and moves later as README.md says. It stays if the right side already has no more than the wanted length for each of its claimants. It never passes the last position where the answers so far show that the right side holds, for everyone who goes right, one of their shares for each claimant in it. Nothing extra is asked to find that out, so curves and questions give the same pieces.
- With slots, unless the rule on those who value nothing fixes it:
  1. The cut is the boundary nearest to halfway between the last mark that goes left and the first that goes right, or the later of two equally near.
  2. But if both of those marks are strictly inside one slot, and anyone in the part values it at less than one of their shares for each claimant in it, the cut is that slot's end.
  3. Then, if a side would have fewer slots than claimants, the cut moves just far enough to give it one each.

### Errors
- The first bad boundary in a list is the one that's named. If it's both outside the stretch and out of order, it's called outside.
- The first curve that doesn't cover the stretch is the one that's named, even if there are too few slots as well.

### Records
- A saved record is a JSON list of entries, with every number but the claimant's as a string. A missing, unknown or repeated field is refused. Reading doesn't judge the answers, which is left to resuming.
- A record is saved whatever its length. It's reading that refuses it for too many digits, in a question or in an answer.
- A division that already has answers takes a record from its open question on, so it refuses one that starts from the beginning.
