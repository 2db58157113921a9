# Notes

## Open questions
None.

## Rules that must always hold
1. Every design's fragment lengths add up exactly to its length, and no fragment is empty.
2. Every site is found, on both strands and across a ring's starting point, and nothing is cut without a site.
3. Rotating a ring changes no lengths. Neither that, writing any design from its other strand, nor reordering a screen's mistakes changes which enzymes are picked or suggested, their order, any gap, margin or warning, or whether any will do. That's so with or without a band limit.
4. No pick or screen tells a design apart from itself, wherever its file starts and whichever strand it spells.
5. A fragment is never called distinguishable if it's too short to see, or closer in size than the resolution to one of the other design's.
6. Every pick has a distinguishable fragment. So does every caught mistake, on its side or the intended design's, and a missed one has none.
7. No pair in the catalog is better than the one that's picked, and "no pair will do" is said only when it's true.
8. No digest that's left off a screen's list ranks above one that's on it, none is listed twice, and the list falls short only when no other digest catches anything. Crowded digests don't count here.
9. A band limit takes out exactly the digests that give any design more bands than the limit, whether that's the intended design, a caught mistake or a missed one. The rest keep their order, margins, warnings and fragments.
10. A suggestion has the warning for a blank lane exactly when either strand of the intended design has no piece from the gel's shortest to its longest.

## Other rules
**Cutting**
- An enzyme's name is matched exactly, including its case. One that's named twice has its cuts listed twice.
- A straight molecule is cut only if both strands break inside it. A site whose cut would fall at or past an end, on either strand, cuts nothing.
- On a ring, an offset wraps around as often as it needs to. A ring that's shorter than a pattern has no site for it.
- Every site cuts, even if it overlaps another site or another cut. Partial digests and methylation aren't modeled.
- A palindrome whose offsets aren't symmetric cuts twice, once from each strand.
- An uncut molecule is one fragment that starts at 0. A ring that's cut once is one fragment that starts at the cut.

**Picking and screening**
- Fragments of one length form one band, so an extra copy of a repeat tells nothing. Lengths that differ at all are two bands, even if the gel can't resolve them.
- An uncut ring is judged by its length. So it isn't told from a ring of that length that's cut once, and it leaves a blank lane only if that length is outside the gel's range.
- Each listed fragment is judged on its own. So a design can have a distinguishable one though its own gap is below the resolution, or its own margin is 0 and it's the other design's that catches the mistake.
- A pick's pair is two different entries of the catalog, though either may cut nothing. A catalog of fewer than two is an error, which is not the same as no pair being good enough.
- A screen tries an enzyme that cuts any one of its designs, even if it adds no cut to its partner's. So two suggestions can have the same fragments.
- A mistake that's given twice counts twice. An uncut ring sets the warning even if its mistake is missed.

**The caller**
- Its files are UTF-8. Their lines may end with LF, CR LF or CR, and a byte order mark is ignored.
- Only whitespace separates a header's words, and the `>` isn't part of the first. So `>not circular` is refused, but `>insert,not circular` is a ring.
- If several things are wrong, it reports only one. An argument that it can't read comes first, then each file in the order given, and then what the library refuses, such as a number that's out of range.
- With a band limit, it says that no digest catches any mistake with that limit, even if none would without it.
