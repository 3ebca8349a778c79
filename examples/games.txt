W c3 d3 m13 c4 m12 c2 c3 b3
B c3 d3 m13 c4 m12 b3 h8 h9 b4
B m14 n14 n13 h8 n15
D h8 c4 h9 d3 c3 c2
B c3 d3 h8 c4 d2
B c3 d3 h8 c4 e3
W h8 c4 h9 d3 c3
B h8 h9
