>flipped circular
TTCACTGAGCGTGCCATGTCAGCATGCTAGCGTATCGCCCCCCAATGCCCCGCAATAGGGTAATTCGCCGACGAG
TAAGCGTAGATTACACACCCAGGAAACGATCTAGACAGATTGAAATCCCCTTCATTATAGGTCGTGTAGCGCTAG
GGATCCACAGTCACCTTTAAAGGAAGAATCAGAGGCAAGATCTACGTGGCGTAACTACGCCCTGGAACGAGAGTG
CGCTAGCCATTATAGCTGGTGATGGAGAACTACCCATACGTCGTTACTTTCCTGGGCGAGATGCCTTATAACTTT
TAGGCTCGATACCGAGTTGTGCATTCCTCGTACTCATGGACCCGTGGGGACCAGTCTAATCGAATCGGAATCACG
GCTGACCCTCAGAAAGACGTCTCCCCAAAAGCTGGAACCTAGCCATTTTTTCAACTGCTGAGCTAGTGTTTTATG
GATTAAGATTAAATTATATCTAGCCCGCTTATGTGATGTGATAGTTTCATAATTGCCGCTAGCCCAACCCTCACA
CGACCTCGAGTGAATCTTTCGTAACACAACGTGAGAGAATAAGGACTTAGAGACCGTTATGTAATTGTCTTTAGC
AGTCTCGTGTTGACGCCTTAGCCGGTGGCGAACAGTATTGACCTGGCCGATGCTAATATTCTGATTTGGGGTTGA
TTTGCGCTTCAGGCGCTAAAGTGGTTTTGAGTAACATGTCCTTTTGACGGGAGCAGGTCGCCTCAAGATAAGAGT
AAACCTGCCTACCAAAACTTTAAGCCGGCAGAAGCTTAACTATACCCACCCCAGCTGGGATGTGTACTCTGTTAC
ACCGTCAGTGAGTGTAATGCTCTGGCTAGAGCCCACGCTTCCGGCTTCGTCCTCGTGCTCCAAGTACGATACGAA
