q1 Q0 d01 1 11.89 bm25
q1 Q0 d25 2 11.25 bm25
q1 Q0 d02 3 10.68 bm25
q1 Q0 d42 4 10.63 bm25
q1 Q0 d47 5 9.71 bm25
q1 Q0 d14 6 9.40 bm25
q2 Q0 d01 1 11.83 bm25
q2 Q0 d03 2 10.64 bm25
q2 Q0 d57 3 9.49 bm25
q2 Q0 d33 4 9.31 bm25
q2 Q0 d06 5 8.97 bm25
q2 Q0 d54 6 8.30 bm25
q3 Q0 d53 1 11.19 bm25
q3 Q0 d14 2 10.10 bm25
q3 Q0 d36 3 10.06 bm25
q3 Q0 d12 4 9.84 bm25
q3 Q0 d43 5 9.30 bm25
q3 Q0 d30 6 9.19 bm25
q4 Q0 d41 1 16.55 bm25
q4 Q0 d43 2 12.07 bm25
q4 Q0 d52 3 12.00 bm25
q4 Q0 d04 4 11.30 bm25
q4 Q0 d55 5 11.25 bm25
q4 Q0 d06 6 10.33 bm25
q5 Q0 d31 1 15.79 bm25
q5 Q0 d24 2 10.93 bm25
q5 Q0 d55 3 9.93 bm25
q5 Q0 d02 4 8.91 bm25
q5 Q0 d30 5 8.33 bm25
q5 Q0 d32 6 8.12 bm25
q6 Q0 d11 1 13.15 bm25
q6 Q0 d21 2 11.56 bm25
q6 Q0 d39 3 10.76 bm25
q6 Q0 d07 4 10.69 bm25
q6 Q0 d35 5 10.60 bm25
q6 Q0 d05 6 8.95 bm25
q7 Q0 d11 1 11.51 bm25
q7 Q0 d44 2 11.06 bm25
q7 Q0 d19 3 10.87 bm25
q7 Q0 d04 4 10.22 bm25
q7 Q0 d39 5 8.96 bm25
q7 Q0 d20 6 8.28 bm25
q8 Q0 d25 1 14.81 bm25
q8 Q0 d48 2 11.88 bm25
q8 Q0 d36 3 11.24 bm25
q8 Q0 d07 4 9.95 bm25
q8 Q0 d16 5 9.86 bm25
q8 Q0 d38 6 9.49 bm25
q1 Q0 d02 1 0.709 fusion
q1 Q0 d14 2 0.659 fusion
q1 Q0 d13 3 0.554 fusion
q1 Q0 d25 4 0.540 fusion
q1 Q0 d13 5 0.512 fusion
q1 Q0 d17 6 0.501 fusion
q2 Q0 d33 1 0.805 fusion
q2 Q0 d03 2 0.743 fusion
q2 Q0 d54 3 0.706 fusion
q2 Q0 d39 4 0.665 fusion
q2 Q0 d27 5 0.596 fusion
q2 Q0 d01 6 0.486 fusion
q3 Q0 d23 1 0.755 fusion
q3 Q0 d43 2 0.714 fusion
q3 Q0 d57 3 0.656 fusion
q3 Q0 d36 4 0.643 fusion
q3 Q0 d43 5 0.638 fusion
q3 Q0 d14 6 0.574 fusion
q4 Q0 d41 1 0.671 fusion
q4 Q0 d55 2 0.603 fusion
q4 Q0 d52 3 0.577 fusion
q4 Q0 d29 4 0.523 fusion
q4 Q0 d04 5 0.512 fusion
q4 Q0 d50 6 0.500 fusion
q5 Q0 d55 1 0.763 fusion
q5 Q0 d28 2 0.699 fusion
q5 Q0 d28 3 0.686 fusion
q5 Q0 d32 4 0.646 fusion
q5 Q0 d14 5 0.638 fusion
q5 Q0 d38 6 0.596 fusion
q7 Q0 d20 1 0.747 fusion
q7 Q0 d04 2 0.715 fusion
q7 Q0 d04 3 0.646 fusion
q7 Q0 d19 4 0.620 fusion
q7 Q0 d01 5 0.607 fusion
q7 Q0 d36 6 0.598 fusion
q8 Q0 d21 1 0.774 fusion
q8 Q0 d07 2 0.706 fusion
q8 Q0 d38 3 0.649 fusion
q8 Q0 d16 4 0.646 fusion
q8 Q0 d25 5 0.620 fusion
q8 Q0 d05 6 0.514 fusion
q1 Q0 d02 1 3 votes
q1 Q0 d15 2 2 votes
q1 Q0 d37 3 2 votes
q1 Q0 d14 4 2 votes
q1 Q0 d01 5 1 votes
q1 Q0 d47 6 1 votes
q2 Q0 d06 1 3 votes
q2 Q0 d54 2 2 votes
q2 Q0 d57 3 1 votes
q2 Q0 d47 4 1 votes
q2 Q0 d27 5 1 votes
q2 Q0 d02 6 1 votes
q3 Q0 d57 1 3 votes
q3 Q0 d53 2 2 votes
q3 Q0 d43 3 2 votes
q3 Q0 d09 4 2 votes
q3 Q0 d12 5 1 votes
q3 Q0 d30 6 1 votes
q4 Q0 d57 1 3 votes
q4 Q0 d04 2 2 votes
q4 Q0 d29 3 2 votes
q4 Q0 d43 4 2 votes
q4 Q0 d06 5 2 votes
q4 Q0 d18 6 1 votes
q5 Q0 d28 1 3 votes
q5 Q0 d32 2 2 votes
q5 Q0 d24 3 2 votes
q5 Q0 d31 4 2 votes
q5 Q0 d59 5 1 votes
q5 Q0 d38 6 1 votes
q6 Q0 d32 1 3 votes
q6 Q0 d39 2 2 votes
q6 Q0 d35 3 2 votes
q6 Q0 d21 4 2 votes
q6 Q0 d20 5 1 votes
q6 Q0 d56 6 1 votes
q7 Q0 d52 1 2 votes
q7 Q0 d01 2 2 votes
q7 Q0 d20 3 2 votes
q7 Q0 d11 4 2 votes
q7 Q0 d04 5 2 votes
q7 Q0 d59 6 1 votes
q8 Q0 d16 1 2 votes
q8 Q0 d05 2 2 votes
q8 Q0 d38 3 2 votes
q8 Q0 d36 4 1 votes
q8 Q0 d25 5 1 votes
q8 Q0 d48 6 1 votes
