# Notes

## Open questions about the spec
None.

## Rules that must always hold
1. The pieces cover the stretch exactly. Nothing is left over, and nothing is given twice.
2. Every claimant gets one piece, which is connected and longer than nothing. With slots, every cut is on a boundary, so a piece has at least one slot.
3. My *share* is 1/n of my whole. By any values that fit my answers, and whatever the others answer:
   - Without slots, my piece is worth at least my share, with a wanted length too. Nothing is lost to rounding.
   - With slots, I'm never short by more than the worth of the one slot outside my piece that I value most.
4. An answer that contradicts my earlier ones is refused, and changes nothing. An answer that doesn't is never refused.
5. I'm only asked what a span is worth, or where I'd put a mark. The record has every answer that was accepted, in order.
6. Every worth that's reported for me is what my answers imply, and with `divide`, what my curve gives. My row of `worths` adds up to my whole. My shortfall is my share less my piece's worth, or zero if I have my share.
7. No answer, mine or anyone else's, can crash a division, and its questions come to an end.
8. With slots, if anyone values the stretch, whoever values it at nothing gets exactly one slot. If only one claimant values it, they're never short.
9. Resuming never takes an answer for another question, or from another claimant, than the record says. A record that's refused changes nothing.
10. With a high enough limit on digits, every saved record reads back exactly, and resuming with the same arguments goes on as if the division had never stopped.

## Other rules
- Worth adds up along the line, is never negative, and no single position has any. Answers contradict each other if no such values fit them all.
- Everyone values the whole stretch first, in order of their numbers. After that, the leftmost part is finished before the next is begun.
- With an odd number in a part, the left side gets the extra claimant. Without slots or a wanted length, the cut is the last mark that goes left.
- Of equal marks, the one that was made first goes left.
- Where a worthless span makes many marks true, any of them is accepted, and a curve gives the first.
- Nobody is asked for a worth that their answers already fix, so the record doesn't have it.
- Someone who values the whole at nothing gets a piece like anyone else. They're asked no more, and without slots, their marks divide each part by length.
- Each piece's worth to its owner is always returned. The full table comes only on request.
- Text and JSON are read up to 5,000 digits by default. A record is saved whatever its length, and it's reading that refuses it for too many digits, in a question or in an answer.
- Refused answers aren't in the record.
- A saved record is a JSON list of entries, with every number but the claimant's as a string. A missing, unknown or repeated field is refused. Reading doesn't judge the answers, which is left to resuming.
- A division that already has answers takes a record from its open question on, so it refuses one that starts from the beginning.
- `divide` refuses a curve that doesn't cover the stretch, and ignores any part of one that's outside it.
- A curve's own `worth` and `mark` count what's outside the curve as worth nothing.

## Other rules, with a wanted length
- It's one length for everyone. Zero or less changes nothing, and divisions in slots don't take one. It never costs anyone their share, and a piece that comes out shorter isn't an error.
- Marks are asked for, and decide who goes left, just as they do without it. Each cut starts at the last mark that goes left, and never moves earlier:
  1. If the left side would have less than the wanted length for each of its claimants, the cut moves later, just far enough to give it that.
  2. It stops where the right side has just the wanted length for each of its own. If the right side already has no more than that, the cut stays.
  3. It also stops at the last position where the answers so far show that the right side holds, for everyone who goes right, one of their shares for each claimant in it. That's the first mark that goes right, unless answers from earlier rounds show that more can be spared. Nothing extra is asked to find out, and `divide` goes by the answers too, so both ways give the same pieces.

## Other rules, with slots
- Slots are given by a length, counted from the stretch's start, or by a list of boundaries in increasing order. The stretch's ends are always boundaries, and may be listed. With a length, the last slot may be shorter, and time and memory don't grow with the count of slots.
- These are refused before any question: a length that isn't positive, a listed boundary that's outside the stretch or not after the one before it, and fewer slots than claimants. The first bad boundary is the one that's named, and if it has both faults, it's called outside.
- A mark asks for the lesser of the amount without slots, and the part's worth to that claimant less one of their shares for each claimant on the right side. If that's zero or less, they aren't asked, and their mark is the part's start, unless they value the whole at nothing. A mark that isn't asked for is made in its claimant's turn.
- Someone who values the whole at nothing marks the boundary nearest to where they would divide the part by length, or the later of two equally near. That mark moves just far enough to leave each side a slot for each of its claimants.
- Marks may fall anywhere, and decide who goes left just as they do without slots. If everyone on one side values the whole at nothing, and someone on the other doesn't, that first side gets just one slot for each claimant. Otherwise:
  1. The cut is the boundary nearest to halfway between the last mark that goes left and the first that goes right, or the later of two equally near.
  2. But if both of those marks are strictly inside one slot, and anyone in the part values it at less than one of their shares for each claimant in it, the cut is that slot's end.
  3. Then, if a side would have fewer slots than claimants, the cut moves just far enough to give it one each.
