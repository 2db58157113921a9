# Notes

## Open questions
None.

## Rules that must always hold
1. Fragment lengths add up exactly to the sequence's length, and no fragment is empty.
2. Every site is found, on both strands and across a ring's starting point, and nothing is cut without a site.
3. Rotating a ring changes no lengths, nor the pair that's picked or its gap.
4. Fragments closer in size than the resolution never count as distinguishable.
5. No pair in the catalog is better than the one that's picked, and "no pair will do" is said only when it's true.
6. A design is never told apart from itself, wherever its file starts and whichever strand it spells.
7. Writing either design, or both, from the other strand never changes the pair, its gap, its warning, or whether any pair will do.
8. A fragment that's too short to see is never called distinguishable, and every pick has a distinguishable fragment.
9. No digest that's left off a screen's list ranks above one that's on it, none is listed twice, and the list falls short only when no other digest catches anything. Crowded digests don't count here.
10. Reordering the mistakes, rotating any ring, or writing any design from its other strand never changes which digests a screen suggests, their order, their warnings, or any mistake's margin, with or without a band limit.
11. Rules 1, 2, 4, 6 and 8 hold in a screen too. There a caught mistake always has a distinguishable fragment, on its side or the intended design's, and a missed one has none.
12. No suggestion gives any design more bands than the band limit, whether it's the intended design, a caught mistake or a missed one.
13. A band limit only takes the crowded digests out of the ranking. Those that remain keep their order, margins, warnings and fragments, and the list is the best of them, up to the number wanted.
14. A suggestion is marked as leaving a blank lane exactly when either strand of the intended design has no piece from the gel's shortest to its longest. That mark is one of the warnings in rules 10 and 13.

## Other rules
- The best pair is the one with the widest gap, however many fragments differ. Ties go to the catalog's order.
- The resolution is a number of bases. A real gel blurs long fragments more than short ones, and only a screen takes a percentage for that. So for `best_pair`, state the resolution for the longest fragments that matter.
- An uncut ring doesn't run as its length suggests, so a pick or a suggestion that leaves one is marked. `best_pair` picks such a pair only if no other will do, but a screen puts it first if it catches more mistakes. Such a ring isn't told from one of the same length that's cut once.
- A straight molecule is cut only if both strands break inside it. A site whose cut would fall at or past an end, on either strand, cuts nothing.
- On a ring, an offset wraps around as often as it needs to. A ring that's shorter than a pattern has no site for it.
- Every site cuts, even if it overlaps another site or another cut. Partial digests and methylation aren't modeled.
- A palindrome whose offsets aren't symmetric cuts twice, once from each strand. An enzyme's identical cuts are listed once.
- An uncut molecule is one fragment that starts at 0. A ring that's cut once is one fragment that starts at the cut.
- Fragments of one length form one band, so a difference in their number tells nothing.
- Only the top strand's fragments are listed, and each is judged on its own. So their lengths, and which are distinguishable, can depend on the strand that a file spells, and a design whose gap is below the resolution can still have a distinguishable fragment. In a screen, so can a design whose own margin is 0, if the other design's margin catches the mistake.
- For `best_pair`, a pair is two different entries of the catalog, though one of them may cut nothing. A catalog of fewer than two is an error, which is not the same as no pair being good enough.
- A screen tries an enzyme that cuts any one of its designs, even if it adds no cut to its partner's. So two suggestions can have the same fragments.
- A design's bands are the different lengths among the visible pieces of one strand, on whichever strand has more. Lengths that differ at all are two bands, even if the gel can't resolve them.
- Both strands are held to a band limit, or the strand that a file spells could change a screen. With overhangs, one may have 1,004 and 1,004 where the other has 1,000 and 1,008.
- With a band limit, the caller says that no digest catches any mistake with that limit, even if none would without it.
- A mistake that's given twice counts twice. An uncut ring sets the warning even if its mistake is missed.
- An uncut ring is judged by its length for a blank lane too, so it leaves one only if that length is outside the gel's range.
- An enzyme's name can't be blank or repeated, and is matched exactly, including its case.
- An empty sequence or pattern is refused, and so is whitespace in either.
- Only whitespace separates a header's words, and the `>` isn't part of the first. So `>not circular` is refused, but `>insert,not circular` is a ring.
- The caller's files are UTF-8. Their lines may end with LF, CR LF or CR, and a byte order mark is ignored.
