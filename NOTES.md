# Notes

## Open questions
- **What makes one pair of enzymes "best"?** SPEC.md doesn't say. We take the pair that gives the widest gap between a fragment of one design and the nearest fragment of the other. Counting the fragments that differ would favor enzymes that cut everywhere.
- **Is the resolution a number of bases or a percentage?** We take it as a number of bases. A real gel blurs long fragments more than short ones, so state the resolution for the longest that matter.
- **May a pair leave a ring uncut?** An uncut ring doesn't run on a gel as its length suggests. We count it as one fragment, and pick such a pair only if no other tells the designs apart.

## Rules that must always hold
1. Fragment lengths add up exactly to the sequence's length, and no fragment is empty.
2. Every site is found, on both strands and across a ring's starting point, and nothing is cut without a site.
3. Rotating a ring changes no lengths.
4. Fragments closer in size than the resolution never count as distinguishable.
5. No pair in the catalog is better than the one that's picked, and "no pair will do" is said only when it's true.
6. A design is never told apart from itself, wherever its file starts and whichever strand it spells.
