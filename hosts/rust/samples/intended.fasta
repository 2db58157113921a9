>intended circular
TTCACTGAGCGTGCCATGTCAGCATGCTAGCGTATCGCCCCCCAATGCCCCGCAATAGGGTAATTCGCCGACGAG
TAAGCGTAGATTACACACCCAGGAAACGATCTAGACAGATTGAAATCCCCTTCATTATAGGTCGTGTAGCGCTAG
GGATCCACAGTCACCTTTAAAGGAAGAATCAGAGGCAAGATCTACGTGGCGCTAAAGACAATTACATAACGGTCT
CTAAGTCCTTATTCTCTCACGTTGTGTTACGAAAGATTCACTCGAGGTCGTGTGAGGGTTGGGCTAGCGGCAATT
ATGAAACTATCACATCACATAAGCGGGCTAGATATAATTTAATCTTAATCCATAAAACACTAGCTCAGCAGTTGA
AAAAATGGCTAGGTTCCAGCTTTTGGGGAGACGTCTTTCTGAGGGTCAGCCGTGATTCCGATTCGATTAGACTGG
TCCCCACGGGTCCATGAGTACGAGGAATGCACAACTCGGTATCGAGCCTAAAAGTTATAAGGCATCTCGCCCAGG
AAAGTAACGACGTATGGGTAGTTCTCCATCACCAGCTATAATGGCTAGCGCACTCTCGTTCCAGGGCGTAGTTAC
AGTCTCGTGTTGACGCCTTAGCCGGTGGCGAACAGTATTGACCTGGCCGATGCTAATATTCTGATTTGGGGTTGA
TTTGCGCTTCAGGCGCTAAAGTGGTTTTGAGTAACATGTCCTTTTGACGGGAGCAGGTCGCCTCAAGATAAGAGT
AAACCTGCCTACCAAAACTTTAAGCCGGCAGAAGCTTAACTATACCCACCCCAGCTGGGATGTGTACTCTGTTAC
ACCGTCAGTGAGTGTAATGCTCTGGCTAGAGCCCACGCTTCCGGCTTCGTCCTCGTGCTCCAAGTACGATACGAA
