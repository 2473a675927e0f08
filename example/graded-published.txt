method  nDCG@10  MRR@10  MAP@3
bm25    0.525    0.750   0.549
fusion  0.511    0.692   0.493
votes   0.508    0.729   0.354
