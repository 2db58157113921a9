# Made-up enzymes.
# name   pattern      top offset  bottom offset
BosI     GAATTC       1           5
CamI     GGATCC       1           5
FenII    CCWNNWGG     4           4
KenI     GGTCTC       7           11
SomV     RTGCAY       5           1
