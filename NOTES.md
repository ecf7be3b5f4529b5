# Notes

## Open questions about the spec
- **"Their worth to each claimant"** may mean each piece's worth to its owner, or to everyone. The first comes with the halving, and is always returned. The second takes up to n × n more questions, so it's returned when the caller asks for `:every_piece`.
- **A claimant who values the whole stretch at nothing** isn't mentioned. They're accepted and get a piece like anyone else, though the others would do better without them.
- **How long a number may be** isn't mentioned. Text and JSON are read up to 5,000 digits, so a longer cut, which a long curve of fractional rates can give, doesn't read back from JSON. Without a limit, an answer of 2 MB takes seconds just to read.

## Rules that must always hold
1. The pieces cover the stretch exactly. Nothing is left over, and nothing is given twice.
2. Every claimant gets one piece, which is connected and longer than nothing.
3. By my own values, my piece is worth at least an equal fraction of the whole, whatever the others answer. Nothing is lost to rounding.
4. An answer that contradicts my earlier ones is refused, and changes nothing. An answer that doesn't is never refused.
5. I'm only asked what a span is worth, or where I'd put a mark. The record has every answer that was accepted, in order.
6. Every worth that's reported for me is what my answers imply, and with `divide`, what my curve gives. My row of `worths` adds up to my whole.
7. No answer, mine or anyone else's, can crash a division, and its questions come to an end.

## Other rules
- Worth adds up along the line, is never negative, and no single position has any. Answers contradict each other if no such values fit them all.
- Everyone values the whole stretch first, in order of their numbers. After that, the leftmost part is finished before the next is begun.
- With an odd number in a part, the left side gets the extra claimant, and the cut is the median mark. With an even number, it's the earlier of the two middle marks.
- Of equal marks, the one that was made first goes left.
- Where a worthless span makes many marks true, any of them is accepted, and a curve gives the first.
- Nobody is asked for a worth that their answers already fix, so the record doesn't have it.
- Someone who values the whole at nothing is asked no more, and their marks divide each part by length.
- Refused answers aren't in the record.
- `divide` refuses a curve that doesn't cover the stretch, and ignores any part of one that's outside it.
- A curve's own `worth` and `mark` count what's outside the curve as worth nothing.
