>no insert, circular
TTCACTGAGCGTGCCATGTCAGCATGCTAGCGTATCGCCCCCCAATGCCCCGCAATAGGGTAATTCGCCGACGAG
TAAGCGTAGATTACACACCCAGGAAACGATCTAGACAGATTGAAATCCCCTTCATTATAGGTCGTGTAGCGCTAG
GGATCCACAGTCACCTTTAAAGGAAGAATCAGAGGCAAGATCTACGTGGCAGTCTCGTGTTGACGCCTTAGCCGG
TGGCGAACAGTATTGACCTGGCCGATGCTAATATTCTGATTTGGGGTTGATTTGCGCTTCAGGCGCTAAAGTGGT
TTTGAGTAACATGTCCTTTTGACGGGAGCAGGTCGCCTCAAGATAAGAGTAAACCTGCCTACCAAAACTTTAAGC
CGGCAGAAGCTTAACTATACCCACCCCAGCTGGGATGTGTACTCTGTTACACCGTCAGTGAGTGTAATGCTCTGG
CTAGAGCCCACGCTTCCGGCTTCGTCCTCGTGCTCCAAGTACGATACGAA
