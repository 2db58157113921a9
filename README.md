# restriction
A library for a Rust program that checks DNA assemblies. It compiles a catalog of cutting enzymes, predicts the cuts and fragments of circular or straight DNA, and picks the pair of enzymes that best tells two designs apart. It reads no files.

## Using it
Build the crate, and add `stet_restriction = { path = "dist/rust" }` to your dependencies.

    stet release restriction.stet --lib rust -o dist/rust

```rust
use stet_restriction::{best_pair, digest, Catalog, Definition, Dna, Topology};

fn main() -> Result<(), Box<dyn std::error::Error>> {
    let catalog = Catalog::new(&[
        Definition { name: "BosI".into(), pattern: "GAATTC".into(), top_offset: 1, bottom_offset: 5 },
        Definition { name: "FenI".into(), pattern: "GGNCC".into(), top_offset: 2, bottom_offset: 3 },
    ])?;
    let intended = Dna::new("TTCAGGACCAAAAAAAAAAAAGAA", Topology::Circular)?;
    let misplaced = Dna::new("TTCAAAAAAGGACCAAAAAAAGAA", Topology::Circular)?;

    for fragment in digest(&catalog, &intended, &["BosI".into(), "FenI".into()])?.fragments {
        println!("{} from {}", fragment.length, fragment.start); // 16 from 6, then 8 from 22
    }
    match best_pair(&catalog, &intended, &misplaced, 3)? {
        Some(choice) => println!("{:?}, gap {}", choice.enzymes, choice.gap), // ("BosI", "FenI"), gap 3
        None => println!("no pair tells them apart"),
    }
    Ok(())
}
```

- **A pattern** is written from its 5' end in IUPAC codes: ACGT and the wildcards RYSWKMBDHVN. **A sequence** has only ACGT. Either case will do.
- **Both offsets** count from the pattern's first letter, and may be negative or past its end. G^AATTC is 1 and 5, and GGTCTC(1/5) is 7 and 11.
- **A position** is the number of bases before it on the top strand, which is the one that the sequence spells. Fragments are measured on that strand.
- **A fragment is distinguishable** if its length differs by at least the resolution, in bases, from every fragment of the other design, on either of that design's strands.
- **The best pair** is the two enzymes that, used together, give the widest such gap. A pair that leaves a ring uncut is a last resort, and is marked. Ties go to the enzymes that come first in the catalog.

NOTES.md has the open questions and the edge cases.

## The small caller
hosts/rust is a command that reads a catalog and FASTA files, whose headers end with `circular` or `linear`. Once the crate is built:

    $ cd hosts/rust/samples
    $ cargo run -q -- cut enzymes.txt intended.fasta BosI KenI
    BosI cuts at 898 (bottom strand 2)
    KenI cuts at 227 (bottom strand 231)
    671 bp from 227
    229 bp from 898
    $ cargo run -q -- pick enzymes.txt intended.fasta flipped.fasta 50
    CamI + KenI, with a gap of 342 bp
    intended.fasta: 824* 76*
    flipped.fasta: 482* 418*

A star marks a distinguishable fragment. The exit code is 1 if no pair will do, and 2 for bad input. test/hosts.sh builds the crate and runs the caller's tests.

The search tries every pair, so its time grows with the square of the catalog. It takes about 1.5 s for 300 enzymes on two rings of 20,000 bases. One enzyme cuts a ring of 5 million bases in under 0.2 s.

## What's proved
For every compiled catalog and sequence:
- Fragment lengths add up exactly to the sequence's length. No fragment is empty, and each starts where the one before it ends.
- Every site is found, on both strands and across a ring's starting point. The cuts that are listed are exactly those of the sites, and the top strand is split at those cuts and nowhere else.
- Rotating a ring changes no lengths, nor how many fragments have each (proved.stet).
- A fragment that's called distinguishable is at least the resolution away from every fragment that's predicted for the other design. A chosen pair always has one, and its fragments are those that the two named enzymes cut.
- The search overlooks no pair whose gap reaches the resolution, and none of those ranks above the chosen one.

## What's only tested
These are checked by examples, and on generated inputs against a slow model that shares no code with the library:
- What each letter stands for and pairs with, that a definition compiles to the enzyme it describes, and where a site's offsets put its cuts. Also that cuts are listed in order, once each.
- What the ranking is fed and how it's ordered: the bottom strand's lengths, whether a ring is left uncut, the last resort and ties. Also that a choice lists all of its distinguishable fragments.
- That a design is never told apart from itself, when it's rotated or written from its other strand.

The Rust caller is tested by examples. That a resolution is at least 1 is checked on every call.
