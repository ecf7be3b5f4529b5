# Reviews
The owner has decided gaps 1 to 9 below. Gaps 1 to 3 stay as built, 4 to 7 are mended, and 8 and 9 stay as limits that README.md gives.

## 2027-01-08, of 2a40ec7
**No bug found.** Everything was tried from a separate program that adds the package.

### What was tried
- About 36,000 divisions against a new model that follows NOTES.md: every question, refusal, piece, shortfall and table agreed, and nobody passed the limit on questions. They had 1 to 17 claimants, with curves, with arbitrary answers on and beyond the limits, and resumed from a record. They covered wanted lengths from negative to more than fits, both kinds of slots, ties, worthless spans and wholes, and negative and huge positions.
- 30,000 pairs of fractions of up to 9,000 bits against Python's, for arithmetic, `==`, rounding and floats. 40 odd texts for `parse`, including both sides of its limit on digits.
- Times, changing one argument at a time. 80,000 claimants who all tie take 5 to 6 s and 1.6 GB, with slots, a wanted length or neither. 5,000 whose rates come from floats take 1.5 s. Eight curves of 8,760 unlike denominators take 3 s.
- README's four examples print what it shows.

### For the owner to decide
README.md or NOTES.md allows each of these, but they could hurt a user.

1. **`divide` leaves slivers that it could widen at no cost to anyone's share.** Take 0 to 600 with 60 wanted. Claimant 0's rate is 9 until 20, and claimant 1's is 1 until 20 and from 580. Claimant 0 gets 0 to 20. The ticket's cut at 60 would leave claimant 1 with just the same worth, but `divide` goes by the answers alone. This is wider than NOTES.md's open question, where a share really is at stake. On 1,000 made-up nights of eight teams with one peak each and 30 minutes wanted:

   | Rule | Nights with a piece under 30 minutes | Nights where someone lost their share |
   |-|-|-|
   | No wanted length | 875 | 0 |
   | The program's | 628 | 0 |
   | The ticket's, to the letter | 568 | 26 |

   On 45 nights, the ticket's rule gave everyone both their share and 30 minutes, and the program didn't. Should `divide` read the curves, or a division ask one more question, before it stops a cut?
2. **A wanted length leaves most slivers, even by the ticket's own rule** (the 568 above), since a cut never moves earlier. Two claimants who both value only 560 to 600, with 60 wanted, get 0 to 580 and 580 to 600. On 3 of those nights, wanting a length made the shortest piece shorter.
3. **With slots, someone can get nothing of worth where everyone could have had their share.** Take four slots, which three claimants value at (0, 0, 1, 0), (0, 1, 1, 0) and (2, 2, 1, 0). Claimant 0 gets the last slot, worth 0, and the shortfall is reported. Giving the first slot to claimant 2, the second to claimant 1 and the rest to claimant 0 would leave nobody short.
4. **Answers can be saved as JSON that won't read back.** Three curves of 8,760 steps, with rates of 1/k for k from 10,000 to 30,000, gave a cut whose denominator has 7,791 digits. Writing the answers succeeds, and reading them fails at the limit of 5,000 digits, so the user only finds out on resuming.
5. **Resuming with the wrong arguments can go unnoticed.** Over 0 to 12 with 11/2 wanted, the answers 10, 10, 4, 8, 5 and 6 finish a division. Replayed without the wanted length, claimant 0's answer of 5 is accepted as claimant 1's, and the division finishes with another cut. Only the spare last answer is refused. A caller could compare each question with the record's, but the record can't be written as JSON, since a `Span` can't.
6. **A count of 0 claimants panics in the caller of `Division.new`,** since its type is `Count`. `divide` returns `no_claimants` for the same mistake.

## 2027-01-08, of c96ffd2
**No bug found.** This looked where the review above didn't, again from a separate program that adds the package.

### What was tried
- 6,000 divisions of 1 to 65 claimants, each repeated with six changes that shouldn't move a cut: other units of worth, a shifted and stretched line, steps split in two, curves that run past the stretch, the full table, and either the same slots as a list or a wanted length that can't matter. No cut moved, and every piece's worth and shortfall matched its curve.
- Input with a known answer. In slots, nobody was short in 20,000 divisions where each claimant values only their own run of slots, and flat claimants' pieces never differed by more than one slot. With a wanted length, 2,000 nights with one peak in each hour gave everyone just an hour.
- 12,000 pairs of awkward fractions against Python's: powers of two and their neighbours, Fibonacci numbers, long shared factors and the edges of the floats' range.
- A JavaScript build, with 600 such divisions and 600 such pairs. They all agreed too.
- `stet release` of the package, and of a program that adds it under `must only panic explicitly`. There, `stet prove deps --fresh` passes and saves no proof.
- Answers saved as Stet's bytes, whole and cut short at every byte. A copy of a division that's answered differently, and an answer after the end.
- demo/ask.stet with CR LF, blank lines, a decimal comma, bytes that aren't text, a line that's too long and input that ends early.
- A claimant who answers the full table's questions with 5,000 digits each time. Among 128 claimants, that adds 1.5 s.

### For the owner to decide
README.md or NOTES.md allows each of these, but they could hurt a user. The six above are still open.

7. **With slots, someone who values nothing can be given the only slot that anyone wants.** Take 0 to 45 in slots of 15. Claimant 0's rate is 0 throughout, and claimant 1's is 1 from 15 to 30 and otherwise 0. Claimant 0 gets 0 to 30, and claimant 1 gets 30 to 45, worth 0 and short by 15/2. A cut at 15 would cost nobody anything, and it's known from the first answer that claimant 0 has nothing to lose. Unlike in gap 3, nobody competes for the slot. Likewise, a flat claimant between two who value nothing gets 195 of 600 in quarter hours, and is short by 5. Should a mark that only divides by length give way to those who value the part?
8. **One claimant can make another's true answer too long to read.** Over 0 to 12, two claimants value the whole at 12. Claimant 0 marks 1/99…9, with 5,000 nines, which `parse` reads, and claimant 1, who is flat, marks 6. The worth that claimant 1 is then asked for has 5,002 digits above the line, so `parse` returns none for it. They can only go on by rounding, and then the reported worth isn't quite their own. A higher `max_digits` doesn't help if it's the same for both.
9. **Rates with many different denominators cost time, and README.md only warns of memory.** Take 30 claimants with 8,760 steps each, whose rates are random fractions with denominators up to 1,000,000. They take 17 s, or 85 s with `:every_piece`, and a cut's denominator has 31,499 digits. With denominators up to 1,000, the same takes 0.2 s. A plain halving in Python's fractions took 14 s and 50 s, so exact arithmetic is most of that cost.
