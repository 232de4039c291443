>1A an invented stretch of chromosome 1A
GGGCacacAG
GGTTACGATC
>Z
AAACGTTTTG
