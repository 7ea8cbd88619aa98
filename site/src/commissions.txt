8-5-b5-x4-f3-g7-h8-y4-x5-x4
10-5-g2-y5-c10-b7-e10-x5-y6-y5
10-4-j7-h3-y5-x8-x5-g9-i6-x6-y5-x5
6-3-d1-a4-b2-x3-y3-y1
6-3-c2-x4-e3-x3-y3-y4
8-5-c7-d1-g2-a3-y4-x4-y3
8-4-g7-y4-x5-c3-x4-y3-y2-y4
8-4-c6-b7-c8-e3-x4-y4-y5-y4
10-5-d6-y5-a8-b7-x2-x5-y4-y5
10-4-c4-d8-y5-x6-x5-g10-f2-x7-y5-x5
6-3-c5-e5-a4-x3-y3-y2
6-4-d2-b1-y3-f3-x3-y2
8-5-c8-x4-e4-g2-h3-y4-x5-x4
8-5-b6-x4-a4-e2-d1-y4-x3-x4
8-5-a2-d3-x2-x5-y4-x4-x3
10-5-f2-y5-f8-b10-x4-x5-y7-y5
10-4-g8-h9-y6-y5-x5-b8-a5-y4-y5-x5
6-4-a2-b1-c2-e3-x3-y3
6-4-d5-b5-b1-y3-x3-y2
8-4-g6-x4-b7-f1-y4-x3-x4
8-5-g8-y4-c8-a5-d7-x4-y5-y4
8-4-b1-y4-b3-a1-x4-y2-y4
10-5-f6-y5-h3-b7-x4-x5-y4-y5
10-4-j9-h10-x8-x5-y5-d4-b8-y5-x3-x5
6-3-d1-e2-y2-x3-y4
6-3-d2-c6-x2-x3-y3
8-5-b1-g7-h6-x5-x4-y4-y3
8-4-c6-e8-c1-b5-x4-y4-y5-y4
8-4-c6-d5-f1-b5-x4-y4-y5-y4
10-5-c2-y1-b6-x4-y5-x5-y6-y5
10-4-f3-e2-x7-x5-y5-b7-f6-x4-y5-x5
6-4-f2-e6-c5-y4-x3-y2
6-3-f1-d2-e1-x3-y3-y2
8-4-a6-x4-d2-c8-y4-x2-x4
8-4-b8-x4-g3-f2-y4-x5-x4
8-5-h3-c3-b7-y5-e4-x4-y4
10-4-c9-g10-y8-y5-x5-e5-i3-y6-y5-x5
10-4-f3-b9-x4-x5-y5-i6-a3-y6-x5-y5
6-4-f3-d3-e1-y2-x3-y4
6-3-e6-f1-e5-x3-y3-y1
8-5-d1-y4-e5-a7-x3-x4-y6-y4
8-4-g2-x4-f7-b6-y4-x3-x4
8-5-h2-g4-c6-x5-y2-x4-y5
10-5-a6-x5-f9-g5-y6-y5-x7-x5
10-5-i4-x5-i3-h9-y6-y5-x7-x5
6-3-a4-d5-b6-x3-y3-y2
6-3-e4-f4-c2-x3-y3
8-4-a1-y4-b3-f2-x4-y2-y4
8-4-d5-y4-g7-c7-x4-y6-y4
8-5-f3-y4-h4-g8-x5-x4-y5-y4
10-4-i2-j3-y3-x5-y5-h3-g10-y6-y5-x5
10-4-i5-e7-x5-y4-y5-g10-c4-y6-x5-y5
6-3-e1-c2-y2-x3-y4
6-3-f3-y3-c6-x3-y4-y3
8-4-f4-x4-a8-b7-y4-x2-x4
8-4-b1-y4-d3-f4-x4-y2-y4
8-4-a6-x4-d6-h2-y4-x5-x4
10-5-h4-y5-g7-c9-x4-x5-y8-y5
10-5-i2-y4-g6-x8-x5-y5-y4-y5
6-4-e2-f5-c1-y3-x3-y2
6-4-d6-e5-a3-y4-x3-y2
8-5-b7-y4-e3-f1-h5-x4-y3-y4
8-5-h4-x4-f1-d3-c7-y4-x5-x4
8-5-g1-x4-c2-e3-a4-y4-x3-x4
10-5-f7-y5-d3-b7-h8-x5-y4-y5
10-5-b6-y5-c2-g1-x4-x5-y4-y5
6-3-c2-e6-f4-x3-y4-y3
6-3-d3-a4-b2-x3-y3
8-5-a8-y4-b7-c3-d5-x4-y5-y4
8-4-d5-x4-a2-b1-y4-x2-x4
8-5-e6-y4-f7-g3-a2-x4-y5-y4
10-5-h7-x5-j5-d8-y4-y5-x6-x5
10-4-a5-b3-x4-y5-x5-h3-b4-y2-y5-x5
6-3-a4-b5-x2-x3-y3
6-4-a1-c6-b5-x3-y3-y2
8-4-c5-f2-a4-d6-y4-x4-x3-x4
8-4-h8-y4-g6-a5-x4-y3-y4
8-5-h3-y4-b7-f5-x3-x4-y6-y4
10-5-a7-x5-i7-h6-y4-y5-x6-x5
10-5-a1-x5-i7-h6-y4-y5-x6-x5
6-4-e1-b4-f5-x4-x3-y3
6-3-c2-y3-e5-x3-y4-y3
8-5-d7-y4-c8-b7-a5-x4-y5-y4
8-5-d6-g6-x7-f2-x4-y3-y4
8-5-e1-x4-f2-e8-y3-y4-x6-x4
10-5-c5-x5-h9-i10-y6-y5-x7-x5
10-5-g1-y5-j4-i2-x7-x5-y3-y5
6-3-f1-e4-c5-x3-y3
6-3-d1-e2-f3-x3-y3-y4
8-4-h5-y4-f5-d8-x4-y5-y4
8-5-d2-f8-g6-a8-y6-x4-y4
8-5-e7-y4-g4-c1-a2-x4-y3-y4
10-4-c7-g9-y8-x5-y5-b5-y3-y5-x1-x5
10-5-i10-y5-g3-a5-x4-x5-y3-y5
6-3-c2-a3-b2-x3-y3-y5
6-4-d2-f4-b1-y3-x3-y4
8-4-e1-c7-x4-g6-y4-x7-x6-x4
8-5-e8-y4-c7-g3-x5-x4-y5-y4
8-4-b4-x4-f3-y2-y4-x3-x4
10-5-f10-y5-c2-b6-x4-x5-y4-y5
10-5-c9-y5-f1-d4-x6-x5-y3-y5
6-3-d4-y3-b5-x3-y4-y3
6-3-f1-d4-b5-x3-y3
8-5-d4-g1-h6-c2-x4-y2-y4
8-4-b1-x4-f1-b7-y4-x3-x4
8-4-g3-h7-b8-f6-x4-y4-y3-y4
10-4-b3-d1-y3-y5-x5-h6-x4-y7-y5-x5
10-5-f6-x5-a8-b7-y8-y5-x4-x5
6-3-b5-a2-e6-x3-y3-y1
6-3-c6-e4-a2-x3-y3
8-5-e1-y4-d7-c3-x2-x4-y5-y4
8-5-f4-y4-g8-d1-h2-x4-y3-y4
8-5-a2-y4-e3-x3-d6-x4-y3-y4
10-5-j2-y5-i4-h6-x7-x5-y3-y5
10-5-j2-y5-g8-h9-x8-x5-y6-y5
6-3-c6-a4-b5-x3-y3-y2
6-4-b5-f6-x5-y3-x3-x2
8-5-c1-x4-f7-e6-b5-y4-x3-x4
8-5-c5-g7-x5-y3-y5-x4-y3
8-4-d1-y4-g2-a1-x4-y2-y4
10-5-d1-y5-d9-e8-x3-x5-y6-y5
10-5-j9-y5-j4-i6-x8-x5-y3-y5
6-3-b3-e2-d1-x3-y3-y2
6-4-f4-b3-d1-x3-y2-y4
8-5-e7-y4-h4-c6-b3-x4-y5-y4
8-5-b3-x4-d2-f4-c8-y4-x5-x4
8-4-e8-x4-f3-e2-y4-x3-x4
10-4-h5-g4-y6-x5-y5-a3-i2-x5-y3-y5
10-5-d1-y5-d8-h6-x6-x5-y7-y5
6-3-c2-f5-b3-x3-y4-y3
6-4-d2-a1-b5-y2-x3-y3
8-5-e1-x4-d4-b6-f7-y4-x3-x4
8-5-g8-y4-e6-c2-a3-x4-y3-y4
8-4-c8-x4-b7-y6-y4-x3-x4
10-5-b7-y4-c8-x3-y5-x5-y6-y5
10-4-c2-d10-x6-x5-y5-e9-d8-y6-x5-y5
6-3-a4-c1-e4-x3-y4-y3
6-4-d4-f6-e2-x3-y2-y3
8-5-f6-y4-a5-b2-e1-x4-y3-y4
8-5-d1-y4-f1-b7-a3-x4-y3-y4
8-4-g7-x4-c3-y5-y4-x3-x4
10-5-c10-y5-c8-d9-x2-x5-y7-y5
10-5-i8-x5-f4-g3-y6-y5-x7-x5
6-4-a6-b5-b1-x3-y3-y2
6-4-f2-d6-b2-x3-y3-y2
8-5-g8-y4-f5-h7-d1-x4-y3-y4
8-4-b6-x4-f6-b7-y4-x3-x4
8-4-a4-x4-b2-a6-y4-x2-x4
10-5-g3-y5-i3-j2-x6-x5-y4-y5
10-5-b2-y5-h6-j3-x7-x5-y3-y5
6-4-c6-e6-f2-y4-x3-y3
6-3-a6-c5-x2-x3-y3
8-5-f2-h8-y4-x6-y3-x4-y2
8-4-e8-x4-f3-e2-y4-x6-x4
8-4-g5-x4-f7-b6-y4-x3-x4
10-5-c2-x4-d5-y5-x6-x5-y4-y5
10-5-i6-y5-g2-f8-x7-x5-y4-y5
6-3-d4-e6-f5-x3-y4-y3
6-3-d3-e4-f5-x3-y3
8-4-g4-x4-h7-f3-y4-x6-x4
8-4-c7-y4-h1-b2-x4-y2-y4
8-5-e7-f5-e3-x3-x4-y6-y3
10-5-d10-y5-g3-a5-x4-x5-y3-y5
10-5-b4-y5-e3-g2-x7-x5-y4-y5
6-4-f6-c4-b3-x3-y4-y2
6-3-f3-e4-c5-x3-y3
8-4-f8-x4-f2-e3-y4-x3-x4
8-5-g8-x4-b5-a6-c2-y4-x3-x4
8-4-d4-x4-a8-c7-y4-x2-x4
10-4-b9-c1-x3-x5-y5-b8-a7-y6-y5-x5
10-4-j7-h3-x8-y5-x5-g6-e10-y7-y5-x5
6-4-d1-d3-f1-b5-x3-y3
6-3-e2-a4-y2-x3-y4
8-4-c3-b2-f1-h5-x4-y4-y3-y4
8-5-e8-x4-c1-g3-y2-y4-x5-x4
8-5-g3-a7-f7-d3-x4-y5-y4
10-4-b4-x4-x5-y6-y5-h10-e3-y5-x7-x5
10-5-a5-y5-c8-g2-x4-x5-y4-y5
6-4-c1-e5-y3-a1-x3-y2
6-3-a5-x3-a1-y3-x1-x3
8-4-c7-d8-h2-d3-y4-x4-x3-x4
8-5-c2-g5-a1-x2-y4-x4-y5
8-4-b1-x3-f4-x4-y4-y5-y4
10-5-j7-y5-b6-d8-f2-x5-y4-y5
10-5-e9-y5-h2-j6-x8-x5-y4-y5
6-4-f5-f6-b1-y3-x3-x2
6-3-e5-a4-b3-x3-y2-y4
8-5-b5-x4-f1-d3-c7-y4-x5-x4
8-4-g3-y5-x4-g7-y4-x7-x6-x4
8-5-e2-c8-b3-h2-y4-x4-y5
10-5-h8-y5-c2-g1-x4-x5-y4-y5
10-5-c9-y5-j4-d3-i5-x5-y6-y5
6-4-c2-b5-f1-x3-y3-y4
6-3-d3-b4-y2-x3-y4
8-4-b6-x4-d1-a2-y4-x3-x4
8-5-b3-x4-a7-d1-e5-y4-x3-x4
8-5-h6-d7-g7-f6-x4-y4-y5
10-5-f2-y5-b10-h4-g8-x5-y6-y5
10-5-d9-y9-c5-x6-y5-x5-y6-y5
6-4-c4-a2-e1-x3-y2-y4
6-3-c4-a2-e5-x3-y3-y2
8-4-a7-y4-b5-x2-x4-y6-y4
8-5-a1-x4-g6-d5-c2-y4-x5-x4
8-5-a2-c6-g2-e2-y3-x4-y4
10-5-g2-y5-e3-f6-x7-x5-y3-y5
10-4-i2-j3-y3-x5-y5-f4-g10-y6-y5-x5
6-4-f2-e1-x3-y1-y3-y4
6-3-b4-y3-c3-x3-y2-y3
8-5-f7-y4-h3-g4-d1-x4-y2-y4
8-5-a1-b5-d2-y3-c3-x4-y4
8-5-f5-y4-a3-e3-b4-x4-y5-y4
10-5-i7-y5-a6-c8-d2-x5-y4-y5
10-5-h2-y5-c8-g2-x4-x5-y4-y5
6-3-c6-a4-b5-x3-y3-y1
6-3-d2-e4-a5-x3-y3
8-5-a2-y4-d5-b1-f4-x4-y3-y4
8-4-c5-b2-a5-d6-y4-x4-x3-x4
8-4-a5-f8-a2-g5-x4-y4-y5-y4
10-5-h4-y5-d4-j5-x6-x5-y3-y5
10-5-e1-y5-h7-g3-x4-x5-y4-y5
6-4-d4-e6-a4-e2-x3-y3
6-3-e5-d2-e6-x3-y3-y1
8-4-h6-x4-f1-b7-y4-x3-x4
8-5-d1-c6-g5-y3-h3-x4-y4
8-4-c6-d2-f1-b5-x4-y4-y5-y4
10-4-c4-d8-y5-x2-x5-g10-f2-x7-y5-x5
10-5-g2-y5-f7-b10-x4-x5-y6-y5
6-3-a1-b5-c1-x3-y3-y2
6-3-d5-b4-y3-x3-y2
8-4-g3-y3-f2-y4-x4-x5-x4
8-4-a7-x4-f6-e2-y4-x3-x4
8-5-b8-x4-f5-g2-h6-y4-x5-x4
10-5-j8-x5-f9-h3-y6-y5-x7-x5
10-4-i5-j7-y5-x6-x5-b9-d1-y5-x2-x5
6-3-e6-c6-e5-x3-y3-y1
6-3-d6-a2-e1-x3-y2-y4
8-4-a7-x4-b7-f1-y4-x3-x4
8-4-a2-x4-g4-c6-y4-x5-x4
8-5-g7-c6-b8-x5-y5-x4-y3
10-5-g2-y5-b4-h6-x4-x5-y3-y5
10-4-c4-h10-y5-x6-x5-d2-e8-y5-x3-x5
6-4-b5-f3-c6-y3-x3-y2
6-4-c6-f5-y5-e3-x3-y3
8-4-g3-e1-x4-g7-y4-x7-x6-x4
8-5-e3-y4-b7-x1-c3-x4-y5-y4
8-5-h1-y4-g2-a1-x6-x4-y3-y4
10-5-a1-y5-b8-f2-x4-x5-y4-y5
10-5-f10-y5-g8-f4-x7-x5-y6-y5
6-3-c5-x3-c1-y3-x2-x3
6-3-b5-c6-y4-x3-y2
8-5-b8-y4-a6-x3-g2-x4-y5-y4
8-4-c6-x4-g8-y6-y4-x5-x4
8-5-g7-x4-g3-h4-e8-y4-x5-x4
10-4-f4-c10-x4-x5-y5-d2-x6-y3-x5-y5
10-5-h6-y5-i2-j1-x8-x5-y4-y5
6-4-d5-f2-y3-e1-x3-y2
6-4-a5-e1-x3-y1-y3-y4
8-4-g7-x4-f8-c3-y4-x3-x4
8-5-f7-y4-e6-b3-h2-x4-y3-y4
8-4-e8-x4-f3-e4-y4-x3-x4
10-5-i3-y5-e4-j7-x6-x5-y6-y5
10-5-g7-x5-g8-h7-y8-y5-x4-x5
6-3-c2-f4-e5-x3-y3-y1
6-4-d5-e6-f5-y4-x3-y2
8-4-e4-x4-a8-b2-y4-x3-x4
8-5-h6-g2-y4-x6-x3-x4-x3
8-4-c6-e3-c8-g5-x4-y4-y5-y4
10-4-e3-d9-x6-y5-x5-j2-i3-x5-y3-y5
10-4-d3-i8-x5-y6-y5-a7-f2-y5-x4-x5
6-3-a3-x3-d2-y3-x4-x3
6-4-c5-x4-e3-x3-y3-y2
8-5-a8-y4-c2-g4-x5-x4-y2-y4
8-5-c3-y4-x3-h8-g2-x4-y3-y4
8-5-g8-d5-h2-g3-x6-x4-y4
10-4-c1-e9-x4-x5-y5-j8-i9-x5-y7-y5
10-5-a1-x5-f2-h6-y4-y5-x7-x5
6-3-a3-e2-c1-x3-y3-y4
6-3-a4-e2-y2-x3-y3
8-4-f2-g6-a7-f5-y4-x4-x5-x4
8-5-g3-a7-d7-c3-y5-x4-y4
8-4-g6-a7-g8-c5-x4-y4-y5-y4
10-4-f3-a7-x5-y6-y5-j9-h3-x8-x5-y5
10-5-i7-y5-j6-g1-c2-x5-y4-y5
6-4-f3-c6-y4-e2-x3-y3
6-4-d6-f3-e5-c3-x3-y3
8-5-b7-y4-c7-d8-x5-x4-y5-y4
8-5-a8-g2-e3-f4-x4-y5-y4
8-4-b2-y4-a1-c6-x4-y3-y4
10-5-g2-y5-h6-b10-x4-x5-y6-y5
10-5-b6-y5-g9-j7-x6-x5-y7-y5
6-3-d6-c4-b5-x3-y3
6-4-a4-b5-b1-x3-y3-y2
8-5-f8-y4-e1-b5-h4-x4-y3-y4
8-4-d1-x4-g3-c5-y4-x5-x4
8-4-a7-f6-y4-b1-x4-y1-y3-y4
10-5-e8-h10-d4-x6-x5-y5-y6-y5
10-5-i4-x5-g3-e5-y6-y5-x7-x5
6-4-f6-c5-b1-x3-y3-y4
6-4-c1-b4-f5-x4-x3-y3
8-4-a6-f7-a1-b3-x4-y4-y5-y4
8-5-h4-y4-g6-d2-c1-x4-y3-y4
8-4-g8-x4-h6-f7-y4-x6-x4
10-4-c9-b7-x4-y5-x5-b10-a8-x4-y5-x5
10-5-h10-y5-j3-i7-x8-x5-y4-y5
6-4-a2-c5-e6-x3-y3-y2
6-4-a3-c5-e6-x3-y3-y2
8-5-d1-c5-b6-y3-a5-x4-y4
8-4-c6-h3-c1-b5-x4-y4-y5-y4
8-4-a6-x4-d2-e8-y4-x5-x4
10-4-i3-h7-x7-x5-y5-g1-c9-x6-x5-y5
10-5-j1-y5-j4-i5-x8-x5-y3-y5
6-3-f6-x3-e2-y3-x4-x3
6-3-f4-d2-e6-x3-y5-y4
8-4-b1-x4-f6-e2-y4-x3-x4
8-5-h5-y4-a5-g1-x6-x4-y3-y4
8-5-a1-y4-g6-h2-x5-x4-y3-y4
10-5-f4-y5-j1-i2-x8-x5-y4-y5
10-5-c10-y5-i10-e8-x6-x5-y8-y5
6-3-c5-b6-f5-x3-y4-y3
6-3-a3-x3-a6-y3-x2-x3
8-4-g5-e8-g7-f4-x4-y4-y5-y4
8-5-d2-c1-y4-x2-x4-y3-y2
8-4-e2-x4-c4-g3-y4-x5-x4
10-4-c9-g10-y8-y5-x5-e5-b9-y6-y5-x5
10-4-j1-c9-y5-x6-x5-e7-i8-y5-x6-x5
6-4-a2-d4-y2-b2-x3-y3
6-3-f3-b5-d1-x3-y3-y2
8-4-g2-x7-f3-x4-y4-y3-y4
8-5-g7-e3-c7-y5-h3-x4-y4
8-4-c3-x4-h1-d2-y4-x5-x4
10-5-h9-j9-d10-y8-x5-y5-x4-x5
10-4-b10-h9-x5-y8-y5-a6-g7-y4-x5-y5
6-3-b5-d3-d6-x3-y3
6-3-b3-e2-f1-x3-y3-y2
8-4-b6-c1-x4-h2-y4-x7-x6-x4
8-4-h1-x4-d6-h2-y4-x5-x4
8-4-c7-g5-h2-c3-y4-x4-x3-x4
10-4-j8-f7-x6-y5-x5-g2-y1-x4-y5-x5
10-5-f2-y5-a7-b3-x2-x5-y4-y5
6-4-c6-b5-b1-y3-x3-y2
6-3-a5-f2-b6-y3-x2-x3
8-4-c7-x4-b3-y5-y4-x3-x4
8-5-c6-y4-b8-a6-x3-x4-y6-y4
8-4-a8-x4-f6-b7-y4-x3-x4
10-5-c10-y5-e6-c7-x3-x5-y7-y5
10-5-j1-x5-f9-g3-y6-y5-x7-x5
6-3-a5-c6-e5-x3-y3
6-3-c1-x3-c5-y3-x2-x3
8-5-g8-y4-f3-b4-x3-x4-y5-y4
8-4-f7-y4-d5-b4-x4-y3-y4
8-4-f5-g3-f7-a4-x4-y4-y5-y4
10-5-h2-y5-c10-b7-x4-x5-y7-y5
10-4-h2-i10-x7-x5-y5-e6-g4-y4-y5-x5
6-3-b6-x3-f2-y3-x4-x3
6-3-a1-e5-c1-x3-y3-y4
8-4-g5-d7-b7-f3-x4-y4-y5-y4
8-5-c8-x4-g7-d5-h6-y4-x5-x4
8-4-c7-c5-h2-d3-y4-x4-x3-x4
10-4-c10-e4-x4-x5-y5-d2-c3-y5-x6-x5
10-4-h1-g2-x4-y5-x5-h7-g8-x8-x5-y5
6-4-a1-d5-e1-y2-x3-y3
6-3-a5-d2-e4-x3-y3
8-4-f1-x4-h6-g2-y4-x6-x4
8-5-g7-x4-a6-b5-d8-y4-x3-x4
8-5-b1-y4-h3-g4-x6-x4-y5-y4
10-5-b2-x5-e6-h4-y3-y5-x4-x5
10-5-c2-y5-h8-b10-x4-x5-y7-y5
6-4-a3-d1-b5-x3-y3-y2
6-3-a6-c1-b4-x3-y4-y3
8-4-f3-x4-a8-c7-y4-x2-x4
8-4-a8-x4-d2-c6-y4-x2-x4
