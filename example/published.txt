method        P@5    R@5    MRR    MAP
bm25        0.475  0.613  0.750  0.511
fusion      0.514  0.643  0.790  0.573
votes       0.475  0.613  0.875  0.552
