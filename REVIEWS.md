# Reviews

## 2027-01-07, after the band limit (f7fd5fc)
**No bug found.**

### What I tried
- `cut`, `pick` and `screen` against a new model, written from README.md, on 6,000 generated cases. They had 1 to 1,200 bases, rings mixed with straight designs, wildcards, twin enzymes, offsets up to ±2^31, and the edges of the gel, the count and the band limit. Every line and exit code agreed. So did 60 plasmids with four mistakes each, on 40 enzymes, with no limit and with limits of 2, 3 and 5.
- The caller, with bad and misplaced `--bands`, each bad gel, empty, joined and cut-short files, a catalog given twice, and a full disk. Each bad argument or file exits with 2. A FASTA file that's cut short is just a shorter design.
- The crate, with one `Dna` as both the intended design and a mistake, eight threads that share designs, and names with NUL or Unicode spaces.
- Sizes and ties. A screen of 300 enzymes took 1.4 s on six rings of 10,000 bases and 12 s at 100,000, and about the same with a band limit. 3,000 enzymes took 39 s, and 5,000 mistakes on 40 enzymes took 31 s. A pick among 40 enzymes on rings of 5 million bases took 7 s. 300 identical enzymes come out in the catalog's order.

### For the owner to decide
Each of these follows README.md or NOTES.md. The gel is 50, 10, 200, 10,000, and "Far at 1,000" is as in the ticket.

1. **A band limit can hide the only digest that works, though its listed fragments are within the limit.** This is the open question in NOTES.md. Take BosI GAATTC 1 5, the straight design A×999 GAATTC A×995, and the straight mistake A×2000. With no limit, BosI catches it at 50%, and prints `2000* against 1000* 1000*`. That's one band each, so by the ticket's words `--bands 1` keeps it. The program says `no digest catches any mistake with a band limit of 1`, since the strand that isn't listed has 1,004 and 996. It seems rare: in the 180 plasmid screens with a limit, it changed the top ten in 3, and never the first suggestion. Counting only the listed strand would give up rule 10.
2. **A band limit can put an uncut ring first, and the caller still exits with 0.** The intended ring has 5,000 bases, with Far at 1,000, and Near at 2,000 and 3,500. The mistake is a ring of 3,000, with Near at 1,000 and 2,000. With no limit, Near is first. `--bands 1` gives only Far, at 40%, for `3000* against 5000*`, where the 3,000 is uncut and won't run at that length. The warning is printed, but a script that reads only the exit code can't tell. It never happened in the 60 plasmids. Should such a catch exit with 0?
3. **Only the last word of a FASTA header is read.** So the caller cuts `>insert, not circular` as a ring, and no output says which shape it took. Should it print the shape?
