# Reviews
The owner has settled every question in the two reviews below. README.md and NOTES.md say what holds today.

## 2027-01-07, after the band limit (f7fd5fc)
**No bug found.**

### What I tried
- `cut`, `pick` and `screen` against a new model, written from README.md, on 6,000 generated cases. They had 1 to 1,200 bases, rings mixed with straight designs, wildcards, twin enzymes, offsets up to ±2^31, and the edges of the gel, the count and the band limit. Every line and exit code agreed. So did 60 plasmids with four mistakes each, on 40 enzymes, with no limit and with limits of 2, 3 and 5.
- The caller, with bad and misplaced `--bands`, each bad gel, empty, joined and cut-short files, a catalog given twice, and a full disk. Each bad argument or file exits with 2. A FASTA file that's cut short is just a shorter design.
- The crate, with one `Dna` as both the intended design and a mistake, eight threads that share designs, and names with NUL or Unicode spaces.
- Sizes and ties. A screen of 300 enzymes took 1.4 s on six rings of 10,000 bases and 12 s at 100,000, and about the same with a band limit. 3,000 enzymes took 39 s, and 5,000 mistakes on 40 enzymes took 31 s. A pick among 40 enzymes on rings of 5 million bases took 7 s. 300 identical enzymes come out in the catalog's order.

### For the owner to decide
Each of these follows README.md or NOTES.md. The gel is 50, 10, 200, 10,000, and "Far at 1,000" is as in the ticket.

1. **A band limit can hide the only digest that works, though its listed fragments are within the limit.** This is the open question in NOTES.md. Take BosI GAATTC 1 5, the straight design A×999 GAATTC A×995, and the straight mistake A×2000. With no limit, BosI catches it at 50%, and prints `2000* against 1000* 1000*`. That's one band each, so by the ticket's words `--bands 1` keeps it. The program says `no digest catches any mistake with a band limit of 1`, since the strand that isn't listed has 1,004 and 996. It seems rare: in the 180 plasmid screens with a limit, it changed the top ten in 3, and never the first suggestion. Counting only the listed strand would give up rule 10.
2. **A band limit can put an uncut ring first, and the caller still exits with 0.** The intended ring has 5,000 bases, with Far at 1,000, and Near at 2,000 and 3,500. The mistake is a ring of 3,000, with Near at 1,000 and 2,000. With no limit, Near is first. `--bands 1` gives only Far, at 40%, for `3000* against 5000*`, where the 3,000 is uncut and won't run at that length. The warning is printed, but a script that reads only the exit code can't tell. It never happened in the 60 plasmids. Should such a catch exit with 0?
3. **Only the last word of a FASTA header is read.** So the caller cuts `>insert, not circular` as a ring, and no output says which shape it took. Should it print the shape?

## 2027-01-07, a second look (a333e82)
**No bug found.**

### What I tried
The review above mostly compared the caller's lines with a model. This one called the released crate, and tried the gaps in NOTES.md that it left.

- **Known answers.** 30,000 sets of designs had sites planted on either strand, so the cuts were known without a search. Every field of `digest`, `best_pair` and `screen` was right, including what the caller doesn't print, and what's only tested: `Dna::length`, and that a distinguishable fragment is listed once.
- **A host that runs for long.** Memory stayed at 3 MB over 100,000 rounds of good and refused calls, and over 20,000 threads that each handed a `Dna` back. Calls work on a thread that asks for 16 KB of stack. After a screen is stopped by a memory limit, the same handles give the same answer.
- **Repetitive DNA.** Runs of A, AT and TTAGGG, with an enzyme that cuts at every base, take time in step with their length. A digest of 4 million bases took about 1 s, and a screen of three enzymes took 3 to 10 s. A pattern with 1,000 N's took 0.4 s on a million bases. Compiling a catalog took 0.03 s for 5,000 enzymes, and 9 s for 50,000.
- **The caller,** with links, pipes, its own output as input, a folder, a FASTA file as the catalog, UTF-16, Latin-1 and numbered lines. Each was read rightly or refused with 2. If its output is closed or opened only for reading, it exits with 0 and not 2, which I don't count as a bug.
- **README.md's examples** all print what it says.

### For the owner to decide
Each of these follows README.md or NOTES.md. The gel is 50, 10, 200, 10,000, and a pick has a resolution of 50. The designs are rings, and Far, Near, Inner and "Far at 1,000" are as in the ticket. The 300 plasmids are random, 100 each of 5,000, 15,000 and 30,000 bases, with four mistakes and 40 enzymes.

1. **A catalog that's cut short gives wrong lengths without warning.** If `KenI GGTCTC 7 11` loses its last digit, it's still a valid line. The ring A×100 GGTCTC A×100 GAGACC A×100 then gives 104 and 208, where the whole line gives 94 and 218. An empty catalog makes `screen` say `no digest catches any mistake` and exit with 1, as if the designs were at fault. Should the caller warn of either?
2. **A pick can say that no pair will do when one enzyme would, and often names an enzyme that does nothing.** Both rings have 6,000 bases. One has Far at 1,000 and 2,000, and Near at 3,000 and 4,000. The other has Far at 1,000 and 4,000, and Near at 2,000 and 3,000. With a catalog of Far and Near, it says `no pair tells them apart at 50 bp`, though Far alone gives 5,000 and 1,000 against 3,000 twice. Add Inner, which has no site, and it picks Far + Inner. In 86 of the 300 plasmids, the pick for a flipped insert had an enzyme that cuts neither design, and nothing said so. Should it be marked?
3. **The first suggestion can leave the right plasmid's lane blank.** Both rings have 12,000 bases. The intended one has Far at 1,000, and Near at 3,000 and 7,000. The mistake has Far at 1,000 and 2,000, and Near at 3,000 and 8,000. Far is first, with `91%: 11000 1000* against 12000`, no warning and exit code 0. The intended design has no visible band, so a good clone looks like an empty lane. Far + Near, which is second, shows three. Among the 300 plasmids this came first in 37 with `--bands 1`, in one with `--bands 2`, and never with no limit. `--bands 1` also put an uncut ring first in 24, which is item 2 of the review above. Should a blank lane get a warning?
4. **Enzymes with one pattern can fill the list with one gel.** Take item 3's rings, and a catalog of Near and four enzymes that cut like Far. All ten suggestions are those four and their six pairs, with the same fragments, and Near is in none. Should a pair be left out when one of its enzymes gives the same lanes alone?
5. **Three more of NOTES.md's rules can cost a digest that a real gel would show.** An earlier ticket settled the first two.
   - A pick ignores how long the fragments are. One ring has 10,000 bases, with Far at 1,000, and Near at 2,000 and 2,500. The other has 9,400, with Far at 1,000, and Near at 2,000 and 2,200. With a shortest of 200, the pick is Far + Inner, for 10,000 against 9,400, which is 6%. A screen finds Near, for 500 against 200. In 2 of the 300 plasmids, the pick had no band that stood 10% clear.
   - A ring of 5,000 with Far at 1,000 isn't told from one of 5,000 with no site, though an uncut ring runs differently.
   - A ring of 6,000 with Far at 1,000, 2,000 and 3,000 isn't told from one of 7,000 that also has Far at 4,000. So an extra copy of a repeat is missed, since it only makes a band brighter.
