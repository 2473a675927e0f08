method    MRR
bm25    0.750
fusion  0.790
votes   0.875
