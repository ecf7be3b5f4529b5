# Reviews

## 2027-01-08, of 2a40ec7
**No bug found.** Everything was tried from a separate program that adds the package.

### What was tried
- About 36,000 divisions against a new model that follows NOTES.md: every question, refusal, piece, shortfall and table agreed, and nobody passed the limit on questions. They had 1 to 17 claimants, with curves, with arbitrary answers on and beyond the limits, and resumed from a record. They covered wanted lengths from negative to more than fits, both kinds of slots, ties, worthless spans and wholes, and negative and huge positions.
- 30,000 pairs of fractions of up to 9,000 bits against Python's, for arithmetic, `==`, rounding and floats. 40 odd texts for `parse`, including both sides of its limit on digits.
- Times, changing one argument at a time. 80,000 claimants who all tie take 5 to 6 s and 1.6 GB, with slots, a wanted length or neither. 5,000 whose rates come from floats take 1.5 s. Eight curves of 8,760 unlike denominators take 3 s.
- README's four examples print what it shows.

### For the owner to decide
README.md or NOTES.md allows each of these, but they could hurt a user.

1. **`divide` leaves slivers that it could widen at no cost to anyone's share.** Take 0 to 600 with 60 wanted. Claimant 0's rate is 9 until 20, and claimant 1's is 1 until 20 and from 580. Claimant 0 gets 0 to 20. The ticket's cut at 60 would leave claimant 1 with just the same worth, but `divide` goes by the answers alone. This is wider than NOTES.md's open question, where a share really is at stake. On 1,000 made-up nights of eight teams with one peak each and 30 minutes wanted:

   | Rule | Nights with a piece under 30 minutes | Nights where someone lost their share |
   |-|-|-|
   | No wanted length | 875 | 0 |
   | The program's | 628 | 0 |
   | The ticket's, to the letter | 568 | 26 |

   On 45 nights, the ticket's rule gave everyone both their share and 30 minutes, and the program didn't. Should `divide` read the curves, or a division ask one more question, before it stops a cut?
2. **A wanted length leaves most slivers, even by the ticket's own rule** (the 568 above), since a cut never moves earlier. Two claimants who both value only 560 to 600, with 60 wanted, get 0 to 580 and 580 to 600. On 3 of those nights, wanting a length made the shortest piece shorter.
3. **With slots, someone can get nothing of worth where everyone could have had their share.** Take four slots, which three claimants value at (0, 0, 1, 0), (0, 1, 1, 0) and (2, 2, 1, 0). Claimant 0 gets the last slot, worth 0, and the shortfall is reported. Giving the first slot to claimant 2, the second to claimant 1 and the rest to claimant 0 would leave nobody short.
4. **Answers can be saved as JSON that won't read back.** Three curves of 8,760 steps, with rates of 1/k for k from 10,000 to 30,000, gave a cut whose denominator has 7,791 digits. Writing the answers succeeds, and reading them fails at the limit of 5,000 digits, so the user only finds out on resuming.
5. **Resuming with the wrong arguments can go unnoticed.** Over 0 to 12 with 11/2 wanted, the answers 10, 10, 4, 8, 5 and 6 finish a division. Replayed without the wanted length, claimant 0's answer of 5 is accepted as claimant 1's, and the division finishes with another cut. Only the spare last answer is refused. A caller could compare each question with the record's, but the record can't be written as JSON, since a `Span` can't.
6. **A count of 0 claimants panics in the caller of `Division.new`,** since its type is `Count`. `divide` returns `no_claimants` for the same mistake.
