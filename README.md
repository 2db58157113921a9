# restriction
A lab checks that a piece of DNA was assembled correctly by cutting it with enzymes and comparing the fragments' lengths on a gel. This program tells the lab which enzymes to use. Given a catalog of enzymes, the intended design and its likely mistakes, it suggests the digests, each by one enzyme or two, that would show those mistakes best. That's called a screen. It can also pick the pair of enzymes that best tells two designs apart, and predict the cuts and fragments of circular or straight DNA.

It's a library, written in Stet, for a Rust program to call. It comes with a small command, `ringcheck`, which runs it on files.

## Screen a design
You need `stet` and `cargo`. From the top of a clean checkout, build the library and go to the samples:

    stet release restriction.stet --lib rust -o dist/rust
    cd hosts/rust/samples

There, intended.fasta is a ring of 900 bases with an insert. Its likely mistakes are flipped.fasta, whose insert went in backward, and no-insert.fasta, which has none. This command screens it against both:

    $ cargo run -q -- screen enzymes.txt 50 10 100 10000 2 intended.fasta flipped.fasta no-insert.fasta
    1. CamI + KenI catches 2 of 2, with a margin of 39%
    flipped.fasta, 49%: 482* 418* against 824* 76
    no-insert.fasta, 39%: 500* against 824* 76
    2. CamI + SomV catches 2 of 2, with a margin of 34%
    flipped.fasta, 46%: 728* 172* against 570* 330*
    no-insert.fasta, 34%: 500* against 570* 330*

The catalog comes first, and the next four numbers describe the gel. This one tells two lengths apart if they differ by at least 50 bases and by at least 10%, and it shows lengths from 100 to 10,000 bases. The 2 is the number of suggestions wanted. Then comes the intended design, followed by its mistakes.

### Read the answer
The best digest is listed first, so here you would cut with CamI and KenI together. Under each digest is a line for each mistake, which gives the mistake's fragment lengths against the intended design's. A correct clone has fragments of 824 and 76 bases, one with a flipped insert has 482 and 418, and one with no insert has just 500.

A star marks a distinguishable fragment, which is one that the gel can show and can tell from all of the other design's. Those are the bands to look for. The 76 has no star because it's too short to see.

A mistake's percentage is its margin, which says how far the clearest band is from the other design's lengths, as a share of the longer. A wider margin is easier to read, and a digest's own margin is the narrowest among the mistakes that it catches. A mistake that the digest can't show has `missed` in place of a margin.

A suggestion ends with a warning if it leaves a ring uncut, since that ring won't run as its length suggests. After that it has a warning if it leaves a blank lane, where a correct clone may show no band at all.

To leave out digests that give any design too many bands, put `--bands LIMIT` straight after `screen`:

    $ cargo run -q -- screen --bands 1 enzymes.txt 50 10 400 10000 2 intended.fasta flipped.fasta
    1. CamI + SomV catches 1 of 1, with a margin of 20%
    flipped.fasta, 20%: 728* 172 against 570* 330
    2. BosI + KenI catches 1 of 1, with a margin of 14%
    flipped.fasta, 14%: 571* 329 against 671* 229

## Pick a pair, or cut a design
`pick` finds the pair of enzymes that best tells two designs apart. It takes the resolution in bases, and then the shortest visible length, which is the resolution if it's left out.

    $ cargo run -q -- pick enzymes.txt intended.fasta flipped.fasta 50
    CamI + KenI, with a gap of 342 bp
    intended.fasta: 824* 76*
    flipped.fasta: 482* 418*
    $ cargo run -q -- pick enzymes.txt intended.fasta flipped.fasta 50 100
    CamI + KenI, with a gap of 342 bp
    intended.fasta: 824* 76
    flipped.fasta: 482* 418*

After the designs' lines, it has a note for each picked enzyme that cuts neither design, and then a warning if it leaves a ring uncut. If no pair will do, it names the resolution, and the shortest visible length if one was given. A real gel blurs long fragments more than short ones, and only a screen takes a percentage for that. So give a pick the resolution for the longest fragments that matter.

`cut` lists where each named enzyme cuts a design, and the fragments that they leave together.

    $ cargo run -q -- cut enzymes.txt intended.fasta BosI KenI
    BosI cuts at 898 (bottom strand 2)
    KenI cuts at 227 (bottom strand 231)
    671 bp from 227
    229 bp from 898

## Files and exit codes
A catalog has a line for each enzyme, with its name, its pattern and two offsets, as in `BosI GAATTC 1 5`. Blank lines and lines that begin with `#` are skipped. Every command refuses a catalog file with no enzymes, though the library accepts an empty catalog. A catalog that's cut short inside its last number can't be told from a whole one: `KenI GGTCTC 7 11` becomes `KenI GGTCTC 7 1`, which can give wrong lengths with no warning.

A design is a FASTA file with one record, whose header ends with `circular` or `linear`. Whitespace in its sequence is ignored. A header is refused if its last word but one is `not` or `non`, whatever its capitals. Nothing else before the last word is read, so `>not flipped, circular` is a ring, and so is `>no longer circular`.

The exit code is 1 if no pair will do, or if no suggestion catches every mistake. It's 2 for bad input, or for an answer that can't be written, as on a full disk. Otherwise it's 0. But if the output is closed before the command starts, or is open only for reading, the answer is lost and the exit code doesn't show it.

## Call it from Rust
Build the crate as above, and add `stet_restriction = { path = "dist/rust" }` to your dependencies. The library takes values, and reads no files.

```rust
use stet_restriction::{best_pair, digest, Catalog, Definition, Dna, Topology};

fn main() -> Result<(), Box<dyn std::error::Error>> {
    let catalog = Catalog::new(&[
        Definition { name: "BosI".into(), pattern: "GAATTC".into(), top_offset: 1, bottom_offset: 5 },
        Definition { name: "FenI".into(), pattern: "GGNCC".into(), top_offset: 2, bottom_offset: 3 },
    ])?;
    let intended = Dna::new("TTCAGGACCAAAAAAAAAAAAGAA", Topology::Circular)?;
    let misplaced = Dna::new("TTCAAAAAAGGACCAAAAAAAGAA", Topology::Circular)?;

    for fragment in digest(&catalog, &intended, &["BosI".into(), "FenI".into()])?.fragments {
        println!("{} from {}", fragment.length, fragment.start); // 16 from 6, then 8 from 22
    }
    let (resolution, shortest_visible) = (2, 5);
    match best_pair(&catalog, &intended, &misplaced, resolution, shortest_visible)? {
        Some(choice) => println!("{:?}, gap {}", choice.enzymes, choice.gap), // ("BosI", "FenI"), gap 2
        None => println!("no pair tells them apart"),
    }
    Ok(())
}
```

With those values, and with `screen` and `Gel` imported, this runs a screen:

```rust
let gel = Gel { resolution: 2, percentage: 10, shortest: 5, longest: 1_000 };
let (count, band_limit) = (3, Some(5));
for suggestion in screen(&catalog, &intended, &[&misplaced], &gel, count, band_limit)? {
    println!("{:?}, margin {}%", suggestion.enzymes, suggestion.margin); // ["BosI", "FenI"], margin 20%
}
```

Both searches try every pair, so their time grows with the square of the catalog, and with the designs' length. A pick takes about 1.5 s for 300 enzymes on two rings of 20,000 bases, and 13 s at 200,000. A screen of 300 enzymes takes 2 to 3 s on six rings of 10,000 bases, and 20 s at 100,000. A band limit can add about a tenth. Each suggestion holds every design's fragments, so asking for all 45,000 of the smaller screen's takes about 1 GB. One enzyme cuts a ring of 5 million bases in under 0.2 s.

## The exact rules
NOTES.md has the rules that must always hold, and the edge cases.

### Cutting
- **A pattern** is written from its 5' end in IUPAC codes: ACGT and the wildcards RYSWKMBDHVN. **A sequence** has only ACGT. Either case will do.
- **Both offsets** count from the pattern's first letter, and may be negative or past its end. G^AATTC is 1 and 5, and GGTCTC(1/5) is 7 and 11.
- **A position** is the number of bases before it on the top strand, which is the one that the sequence spells. Fragments are measured on that strand.

### Picking a pair
- **A piece is visible** if it's at least the shortest visible length. That length and the resolution are numbers of bases, and a call with either below 1 is refused. Shorter pieces are still listed among a design's fragments.
- **A fragment is distinguishable** if it's visible, and its length differs by at least the resolution from every piece, visible or not, on either strand of the other design.
- **A strand's gap** is the farthest that any of its visible pieces is from the nearest piece on either strand of the other design, or 0 if none is visible. A design's gap is the smaller of its two strands' gaps, and a pair's gap is the greater of the two designs'. A pair will do if its gap is at least the resolution.
- **The best pair** is the two enzymes that, used together, give the widest gap, however many fragments differ. A pair that leaves a ring uncut is a last resort, and is marked. Ties go to the enzymes that come first in the catalog.

### Screening
- **A gel** has a resolution in bases of at least 1, a percentage from 1 to 99, a shortest visible length of at least 1, and a longest that's no less than the shortest. Anything else is refused, and so is a count of suggestions or a band limit below 1, or a screen with no mistakes.
- **Two lengths' spread** is their difference as a percentage of the longer, rounded down.
- **A piece stands clear** if its length is from the shortest to the longest, and it differs by at least the resolution, and by a spread of at least the percentage, from every piece, visible or not, on either strand of the other design. Its margin is then its smallest spread from those pieces, and otherwise 0. Each mistake is compared with the intended design alone.
- **A mistake's margin** is combined as a gap is: the greatest on a strand, the smaller of a design's two strands, and the greater of the two designs. The mistake is caught if that's above 0. A digest's margin is the smallest among the mistakes that it catches.
- **Digests rank** by catching more mistakes, then by leaving no ring uncut, the wider margin, one enzyme before two, and the catalog's order. One that catches nothing is never suggested, and nor is an enzyme that cuts none of the designs. A catalog of fewer than two is fine.
- **A band limit** keeps crowded lanes out, and `None` sets no limit. A design's bands are the different lengths among its pieces, from the gel's shortest to its longest, on whichever strand has more. A digest is crowded if any one design has more bands than the limit, even a mistake that's missed. It's never suggested, and doesn't use up the count. A pair is judged whole, so it may be suggested though one of its enzymes is crowded alone.
- **A suggestion** has the intended design's fragments, and a verdict for each mistake, in the order given. That has the mistake's margin and fragments, and the distinguishable fragments of both designs. Those are the top-strand fragments that stand clear, but a missed mistake has none on either side.
- **A suggestion leaves a blank lane** if either strand of the intended design has no piece from the gel's shortest to its longest, so that a correct clone may look like a failed prep. A mistake's lane doesn't count. It's marked by `leaves_blank_lane`, apart from `leaves_ring_uncut`, and ranks no lower for it.

## What's proved
These hold for every catalog and sequence, with gaps, margins, bands and blank lanes as they're defined above. A pair's "warning" is its mark for a ring that's left uncut. A suggestion's "warnings" are that mark and the one for a blank lane.

**Cutting**
- A catalog is accepted exactly when its names are distinct and not blank, and its patterns are one or more IUPAC codes. A sequence is accepted exactly when it's one or more of ACGT, and is read as it's written.
- Every site is found, on both strands and across a ring's starting point. An enzyme's cuts are exactly those that its pattern and offsets call for, in order and once each.
- The top strand is split at those cuts and nowhere else. No fragment is empty, each starts where the one before it ends, and their lengths add up exactly to the sequence's.
- Rotating a ring changes no lengths, nor how many fragments have each.

**Picking a pair**
- The pair that's picked is the best one, and "no pair will do" is said exactly when it's true.
- Its fragments, gap and warning are right.
- A fragment is called distinguishable exactly when it's visible, and at least the resolution away from every piece on either strand of the other design. Every pick has such a fragment.
- Rotating a ring, or writing either design from its other strand, changes neither the pair, its gap, its warning, nor whether any pair will do.
- A design is never told apart from itself, wherever it starts and whichever strand it spells.

**Screening**
- The suggestions are the best digests, in rank order and once each, leaving out any that catches nothing, is crowded, or has an enzyme that cuts none of the designs. The list is shorter than the count only when there are no more.
- A suggestion's fragments, margins and warnings are right, and each design's fragments add up to its length.
- A suggestion is marked as leaving a blank lane exactly when it does. So one that isn't marked lists a fragment of the intended design that the gel can show.
- A fragment is called distinguishable exactly when it stands clear and its mistake is caught. A caught mistake always has such a fragment, on its side or the intended design's.
- No suggestion gives any design more bands than the limit, on either strand.
- A band limit only takes the crowded digests out of the ranking. The rest keep their order, margins, warnings and fragments.
- Reordering the mistakes, rotating a ring, or writing any design from its other strand changes neither the suggested digests, their order, their warnings, nor any margin, with or without a band limit.
- A mistake that's really the intended design is always missed, wherever it starts and whichever strand it spells.
- With a valid gel, count and band limit, a screen fails exactly when it has no mistakes.

No index or sum in the library can panic, though a call can still run out of memory.

**Only the top strand's fragments are listed.** An overhang can give the other strand different lengths. So writing a design from its other strand can change the lengths that are listed, and which are distinguishable. And a digest can be crowded though its listed fragments are within the band limit, or leave a blank lane though one of them is visible.

The claims are on the exported functions, and those that span several calls are in proved.stet.

**Where the proofs stop.** They show that the code agrees with a second statement of each rule, which a person has to read: `stands_for` in src/pattern.stet for the IUPAC codes, spec/meaning.stet for sites and offsets, src/digestion.stet and src/fragments.stet for fragments, spec/pieces.stet for their lengths on both strands, spec/gaps.stet for gaps, spec/ranking.stet for the best pair, spec/catching.stet for margins, spec/crowding.stet for band counts, spec/blank.stet for blank lanes, spec/shortlist.stet for a screen's suggestions, and spec/molecule.stet for when two sequences are the same molecule. They can't show that those match a real enzyme or gel.

## What's only tested
These are tested, and not proved:
- Which fault a refusal reports, and its position. Also `Dna::length`, and that a distinguishable fragment is listed only once.
- The `ringcheck` command, with how it reads its files and what it prints.
- Threads that share a catalog, and real sizes: a ring of 5 million bases, and 300 enzymes.

Cuts, lengths, choices and screens are also compared with a slow model that shares no code with the library, as a check on the statements above. It's given short patterns with many sites, and assembled designs whose patterns have 4 to about 80 letters and cut as far as 2,000 bases away.

That the resolution and the shortest visible length are at least 1, and that a gel, a count of suggestions and a band limit are in range, is checked on every call.

## Where things are
- restriction.stet has `digest`, `best_pair` and `screen`, and src/ has the modules that they're built from.
- Nothing in spec/ is built. It has the second statement of each rule, and the lemmas behind proved.stet.
- A module's own tests are beside it, and tests/ has those of the exports, with the slow model.
- hosts/rust has `ringcheck` and its tests, which test/hosts.sh runs once it has built the crate.

`stet prove --thorough` checks the proofs, and `stet test --thorough --scripts` runs every test.
