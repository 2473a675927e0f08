q1 0 d02 2
q1 0 d13 0
q1 0 d14 2
q1 0 d17 1
q1 0 d25 2
q2 0 d02 3
q2 0 d03 2
q2 0 d06 2
q2 0 d27 2
q2 0 d33 2
q2 0 d47 0
q3 0 d23 0
q3 0 d30 2
q3 0 d36 3
q3 0 d53 1
q3 0 d57 3
q4 0 d18 0
q4 0 d41 1
q4 0 d52 2
q5 0 d02 0
q5 0 d24 1
q5 0 d28 1
q5 0 d31 3
q5 0 d55 2
q5 0 d56 3
q6 0 d05 0
q6 0 d21 3
q6 0 d32 3
q6 0 d39 1
q7 0 d04 2
q7 0 d19 1
q7 0 d20 3
q7 0 d44 1
q7 0 d55 0
q8 0 d05 3
q8 0 d16 0
q8 0 d25 2
q8 0 d35 2
q8 0 d48 3
