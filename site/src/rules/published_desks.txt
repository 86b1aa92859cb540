1, par 3: 6x5 jaws 3,2; lunch 3x2 0,3; budget 2x3 3,2; budget 2x2 0,0; mug 5,0
2, par 6: 6x5 jaws 3,1; budget 3x3 3,0; budget 2x3 1,2; lunch 4x2 1,0
3, par 6: 6x5 jaws 2,2; lunch 4x2 1,2; budget 2x3 1,2; budget 2x2 0,0; mug 0,2; mug 3,4
4, par 9: 6x5 jaws 2,1; lunch 3x2 3,3; budget 2x3 0,1; budget 2x3 0,0; budget 2x3 3,1; eraser 5,1; eraser 2,2
5, par 9: 6x5 jaws 2,2; minutes 2x2 4,3; budget 2x3 3,2; budget 2x3 1,2; minutes 3x3 0,1
6, par 12: 6x5 jaws 4,2; minutes 2x3 3,0; minutes 2x3 1,1; budget 2x3 4,2; budget 3x3 0,2; lunch 2x3 4,0
7, par 12: 7x5 jaws 1,2; minutes 2x2 5,2; minutes 2x3 0,0; lunch 4x2 3,3; budget 2x3 0,2; budget 3x2 0,1; mug 4,2; eraser 6,1
8, par 12: 6x5 jaws 2,2; lunch 3x3 0,0; budget 3x3 1,2; budget 3x2 3,2; budget 3x2 0,1; mug 3,0; mug 3,1
9, par 12: 7x5 jaws 4,2; budget 3x3 3,0; budget 2x3 2,0; lunch 3x3 4,1; lunch 3x3 4,2; budget 2x3 3,2; mug 1,4; mug 2,4; eraser 6,0
10, par 15: 7x5 jaws 2,2; minutes 2x3 5,1; budget 3x2 0,1; pitch 2x3 3,2; pitch 3x2 0,2; budget 2x3 2,0; minutes 3x2 4,3; mug 4,0
11, par 15: 6x5 jaws 2,2; budget 2x3 1,0; budget 3x2 2,1; budget 3x2 0,1; lunch 3x3 0,2; budget 2x3 4,2; mug 5,1; mug 3,4
12, par 15: 7x5 jaws 4,2; minutes 3x2 2,2; lunch 3x3 4,2; minutes 3x2 3,0; budget 2x3 1,2; budget 3x2 4,2; budget 2x3 5,0; mug 2,0
13, par 15: 7x5 jaws 3,2; budget 2x3 2,2; budget 2x2 5,3; minutes 2x3 2,1; minutes 3x2 3,0; lunch 3x3 2,0; mug 1,0; mug 6,2; mug 4,3
14, par 18: 6x5 jaws 3,2; minutes 3x2 2,1; lunch 3x3 3,2; budget 2x3 0,2; minutes 2x2 0,2; budget 3x2 3,2; mug 5,0; mug 2,3
15, par 18: 7x6 jaws 3,2; lunch 3x3 2,0; minutes 3x3 4,3; pitch 2x3 4,1; budget 2x3 0,3; pitch 2x3 2,1; budget 3x2 1,2; minutes 3x2 2,2; mug 6,0; mug 3,5; eraser 6,1
16, par 9: 7x5 jaws 1,2; pitch 2x2 0,2; lunch 2x3 0,0; pitch 2x2 3,2; pitch 3x2 3,0; mug 4,4; mug 5,3
17, par 12: 7x5 jaws 4,2; minutes 2x2 3,0; lunch 3x3 4,0; minutes 2x3 2,1; pitch 2x3 1,2; pitch 2x3 0,0; mug 5,3; eraser 0,3
18, par 15: 7x5 jaws 4,2; minutes 3x2 0,1; budget 2x3 5,2; budget 2x3 0,0; minutes 3x2 4,1; pitch 3x2 3,0; pitch 2x2 0,2; mug 2,4; mug 4,3
19, par 9: 7x5 jaws 4,2; minutes 3x2 3,3; minutes 2x2 1,0; lunch 2x2 5,1; lunch 2x2 0,0; minutes 2x3 1,2; mug 3,1; eraser 3,2
20, par 12: 7x5 jaws 5,2; budget 2x3 0,0; minutes 2x3 5,2; lunch 2x3 2,2; minutes 3x2 4,0; budget 2x2 5,2; mug 4,3; mug 3,0
21, par 12: 7x5 jaws 5,2; pitch 2x3 0,1; pitch 2x2 3,2; lunch 2x3 5,0; pitch 3x2 0,1; mug 4,4; mug 0,4
22, par 12: 7x5 jaws 1,2; minutes 3x3 0,0; minutes 2x3 5,2; pitch 3x3 0,1; lunch 3x2 3,1; pitch 3x2 2,2; mug 2,4; eraser 4,0
23, par 12: 6x5 jaws 2,2; minutes 2x2 3,0; pitch 3x2 3,3; budget 2x2 2,2; minutes 3x2 0,0; budget 2x2 4,2; pitch 2x2 2,1; mug 5,0; mug 1,4
24, par 9: 6x5 jaws 3,2; minutes 2x3 1,2; minutes 3x2 2,1; lunch 2x3 3,0; minutes 3x2 1,2; lunch 3x3 3,1; mug 5,0; mug 0,0
25, par 12: 6x5 jaws 4,2; lunch 2x3 0,2; minutes 2x3 1,1; budget 2x3 4,1; minutes 2x2 0,1; budget 2x3 1,2; mug 3,3; eraser 1,0
26, par 12: 7x5 jaws 4,2; pitch 2x3 1,2; pitch 2x3 0,2; lunch 3x2 4,2; pitch 2x2 0,2; mug 0,0; eraser 3,3
27, par 12: 6x5 jaws 1,2; minutes 3x2 3,3; minutes 2x3 3,0; lunch 3x2 1,2; pitch 2x3 3,2; pitch 2x3 0,2; mug 5,2; mug 5,0
28, par 18: 7x5 jaws 1,2; pitch 3x3 3,0; pitch 3x3 4,1; minutes 3x2 1,1; budget 2x2 5,0; budget 3x2 3,1; minutes 2x2 2,3; mug 0,4; mug 0,0
29, par 12: 7x5 jaws 1,2; lunch 2x3 3,2; minutes 3x2 2,3; minutes 2x3 2,2; minutes 2x3 5,0; lunch 2x3 1,0; mug 3,0; eraser 3,1
30, par 12: 7x5 jaws 5,2; budget 2x3 5,0; minutes 3x3 3,1; budget 3x2 1,2; minutes 3x2 0,3; lunch 2x3 5,1; mug 2,1; eraser 5,4
31, par 9: 6x5 jaws 3,2; lunch 3x3 3,0; pitch 2x3 0,1; pitch 2x3 4,2; pitch 2x3 0,0; mug 0,4; mug 1,4
32, par 12: 7x5 jaws 2,2; minutes 3x3 4,1; minutes 3x2 4,3; lunch 2x3 2,1; pitch 3x2 4,0; pitch 3x3 3,2; mug 0,2; mug 1,0
33, par 12: 7x5 jaws 3,2; minutes 3x2 2,2; pitch 2x3 3,0; budget 2x3 3,2; minutes 3x3 4,1; pitch 2x2 2,0; budget 3x2 4,1; mug 1,2; eraser 1,1
34, par 12: 7x5 jaws 5,2; lunch 3x2 4,1; lunch 3x2 0,3; minutes 3x3 0,1; minutes 2x3 2,2; minutes 3x3 0,0; mug 6,0; eraser 3,1
35, par 12: 7x5 jaws 4,2; lunch 3x2 3,2; minutes 3x3 3,0; budget 2x3 1,2; minutes 3x2 0,1; budget 2x3 0,1; mug 3,4; eraser 6,4
36, par 12: 7x5 jaws 4,2; pitch 2x3 1,0; pitch 2x2 2,1; pitch 2x3 0,0; lunch 3x3 4,0; mug 4,3; eraser 3,0
37, par 12: 7x5 jaws 5,2; lunch 3x2 3,1; minutes 2x3 4,1; minutes 3x2 4,2; pitch 2x2 1,3; pitch 2x3 1,1; mug 0,4; mug 0,0
38, par 18: 7x5 jaws 1,2; minutes 3x3 3,2; pitch 2x2 3,2; budget 3x2 4,3; minutes 2x3 4,0; budget 3x3 2,0; pitch 2x3 3,0; mug 1,4; eraser 0,3
39, par 9: 7x5 jaws 1,2; minutes 3x2 4,3; lunch 3x3 0,0; minutes 2x3 1,0; minutes 2x2 0,3; lunch 3x2 1,0; mug 4,1; mug 6,1
40, par 12: 7x5 jaws 4,2; budget 2x3 0,1; minutes 2x3 4,0; minutes 3x2 1,0; budget 3x2 3,3; lunch 2x3 4,1; mug 1,4; eraser 2,2
41, par 12: 7x5 jaws 5,2; pitch 3x3 1,2; pitch 2x3 1,2; pitch 3x2 1,3; lunch 2x3 5,1; mug 3,0; eraser 1,0
42, par 12: 7x5 jaws 5,2; minutes 2x3 4,2; pitch 2x2 0,2; minutes 3x3 3,1; pitch 2x3 5,0; lunch 2x2 4,0; mug 6,3; mug 2,2
43, par 15: 6x5 jaws 3,2; pitch 3x3 3,1; budget 3x3 2,0; minutes 3x2 0,0; minutes 2x2 0,0; pitch 2x3 1,1; budget 2x3 3,1; mug 0,4; mug 5,0
44, par 9: 6x5 jaws 4,2; minutes 3x2 1,3; lunch 2x3 4,1; lunch 2x3 1,1; minutes 2x2 1,3; minutes 2x3 4,2; mug 5,0; eraser 0,1
45, par 12: 7x5 jaws 1,2; budget 3x2 4,0; budget 2x2 0,1; minutes 2x2 3,3; lunch 3x3 1,1; minutes 3x2 1,1; mug 5,4; mug 6,2
46, par 12: 6x5 jaws 4,2; lunch 2x3 4,2; pitch 2x3 1,0; pitch 3x2 0,1; pitch 3x2 0,3; mug 3,3; mug 3,1
47, par 9: 6x5 jaws 1,2; lunch 2x3 0,2; pitch 2x2 0,3; minutes 2x2 0,0; minutes 3x2 1,2; pitch 3x2 1,3; mug 3,0; mug 5,4
48, par 12: 7x5 jaws 4,2; pitch 3x2 3,0; minutes 2x3 5,0; budget 2x3 2,0; pitch 2x3 4,1; budget 2x3 1,2; minutes 2x3 1,0; mug 3,4; eraser 0,2
49, par 9: 6x5 jaws 2,2; minutes 3x3 3,0; minutes 2x3 0,2; minutes 2x3 4,1; lunch 2x3 1,0; lunch 2x2 2,1; mug 0,0; eraser 3,4
50, par 12: 7x5 jaws 5,2; budget 2x3 0,0; lunch 2x3 5,2; minutes 2x3 5,1; budget 3x2 3,1; minutes 3x3 4,0; mug 1,4; eraser 4,4
51, par 15: 7x5 jaws 5,2; pitch 2x3 1,2; lunch 2x3 5,0; pitch 3x2 0,0; pitch 3x2 0,3; mug 6,3; mug 5,4
52, par 9: 6x5 jaws 3,2; minutes 2x3 4,0; pitch 3x2 2,2; minutes 2x3 4,2; pitch 2x2 0,0; lunch 2x2 4,1; mug 0,3; eraser 2,1
53, par 15: 7x5 jaws 5,2; pitch 2x3 0,2; budget 2x3 4,0; pitch 2x3 0,1; minutes 3x2 4,1; minutes 2x2 4,3; budget 2x3 5,1; mug 3,0; mug 2,0
54, par 12: 7x5 jaws 5,2; lunch 2x3 5,1; lunch 2x2 5,0; minutes 3x2 2,1; minutes 2x3 0,1; minutes 3x2 1,3; mug 0,4; eraser 3,0
55, par 12: 7x5 jaws 5,2; lunch 2x3 3,0; minutes 3x2 0,2; budget 2x2 2,0; budget 2x3 5,0; minutes 2x3 4,2; mug 0,4; mug 2,4
56, par 9: 6x5 jaws 4,2; pitch 2x3 2,2; pitch 3x2 1,3; pitch 2x2 2,0; lunch 2x3 4,2; mug 1,0; mug 0,0
57, par 12: 7x5 jaws 2,2; lunch 3x3 1,2; pitch 3x2 2,1; minutes 2x3 4,2; minutes 3x2 0,1; pitch 2x2 4,0; mug 3,0; mug 6,1
58, par 12: 7x5 jaws 3,2; minutes 3x3 4,2; pitch 3x3 1,0; minutes 2x2 2,2; budget 2x3 5,0; pitch 3x2 0,0; budget 2x3 3,1; mug 2,4; mug 1,3
59, par 12: 7x5 jaws 5,2; minutes 3x2 3,3; lunch 3x2 4,0; lunch 3x3 3,1; minutes 2x2 0,0; minutes 3x2 3,0; mug 2,3; mug 2,1
60, par 15: 7x5 jaws 1,2; minutes 3x2 4,2; budget 2x3 3,2; lunch 2x2 0,3; minutes 2x3 5,0; budget 3x2 2,0; mug 2,2; mug 0,0
61, par 15: 7x5 jaws 1,2; pitch 2x3 5,0; pitch 3x2 3,1; lunch 3x3 0,2; pitch 3x2 4,0; mug 2,0; eraser 5,4
62, par 15: 7x5 jaws 1,2; lunch 3x3 0,0; pitch 3x3 1,2; minutes 2x3 5,1; minutes 2x3 4,2; pitch 3x2 4,3; mug 0,3; mug 5,0
63, par 15: 6x5 jaws 4,2; pitch 2x2 2,2; budget 2x3 3,0; pitch 2x3 4,1; minutes 3x3 0,1; budget 3x2 0,0; minutes 2x2 1,0; mug 4,4; eraser 5,4
64, par 9: 7x5 jaws 4,2; minutes 3x2 1,3; lunch 2x3 3,2; minutes 2x3 4,0; minutes 2x2 2,3; lunch 3x3 3,1; mug 1,1; eraser 0,4
65, par 9: 7x5 jaws 4,2; lunch 3x2 1,1; budget 2x3 1,2; minutes 2x3 4,2; budget 3x3 3,1; minutes 3x3 4,1; mug 0,4; mug 0,0
66, par 12: 7x5 jaws 5,2; pitch 2x3 1,2; lunch 3x2 1,0; pitch 2x3 5,0; pitch 2x3 1,1; mug 4,2; mug 4,1
67, par 12: 6x5 jaws 1,2; minutes 2x2 3,0; minutes 3x3 0,2; lunch 2x3 3,2; pitch 2x2 3,2; pitch 2x3 4,2; mug 2,1; eraser 2,0
68, par 18: 7x5 jaws 1,2; budget 3x2 3,0; pitch 3x2 3,3; minutes 3x2 4,2; budget 2x3 3,0; minutes 3x2 3,2; pitch 3x2 2,1; mug 6,4; mug 2,4
69, par 12: 7x5 jaws 4,2; lunch 3x3 4,2; minutes 3x2 0,3; lunch 2x2 2,1; minutes 2x3 0,1; minutes 2x3 1,1; mug 3,0; eraser 0,0
70, par 12: 7x5 jaws 1,2; budget 2x2 4,3; minutes 3x2 3,2; minutes 2x3 0,0; lunch 2x3 2,0; budget 2x3 1,1; mug 1,4; eraser 0,4
71, par 9: 6x5 jaws 2,2; pitch 3x3 2,0; pitch 2x3 1,0; lunch 3x3 0,2; pitch 2x2 0,2; mug 3,4; eraser 5,0
72, par 12: 6x5 jaws 3,2; minutes 3x3 2,2; pitch 2x2 0,0; lunch 3x2 3,1; minutes 2x3 0,1; pitch 2x2 4,1; mug 5,4; eraser 2,1
73, par 15: 6x5 jaws 4,2; pitch 3x2 3,0; budget 3x3 1,2; budget 2x2 1,2; minutes 2x2 0,0; minutes 3x3 2,0; pitch 3x2 3,1; mug 5,4; mug 4,4
74, par 12: 7x5 jaws 2,2; minutes 3x3 4,0; minutes 2x3 5,0; minutes 3x2 4,1; lunch 2x3 5,1; lunch 2x3 1,1; mug 3,0; eraser 5,4
75, par 15: 6x5 jaws 1,2; lunch 2x3 3,2; minutes 2x2 4,3; budget 2x3 3,1; minutes 2x3 4,1; budget 3x2 3,0; mug 2,0; mug 1,4
76, par 15: 7x5 jaws 5,2; lunch 2x3 0,2; pitch 2x2 0,1; pitch 2x3 1,1; pitch 2x2 1,2; mug 5,3; mug 3,2
77, par 12: 7x5 jaws 5,2; minutes 2x3 0,2; lunch 2x2 4,0; pitch 3x2 2,2; minutes 2x3 5,2; pitch 2x3 5,0; mug 4,4; eraser 2,4
78, par 15: 7x5 jaws 1,2; minutes 3x2 3,0; budget 2x3 0,2; pitch 3x2 3,3; budget 3x3 3,1; minutes 3x3 1,0; pitch 2x3 2,0; mug 2,4; mug 6,1
79, par 15: 7x5 jaws 5,2; minutes 2x3 0,0; lunch 2x3 4,0; minutes 2x2 0,3; lunch 3x2 1,3; minutes 3x2 1,0; mug 6,1; mug 3,2
80, par 9: 7x5 jaws 4,2; budget 2x3 3,0; budget 2x2 1,0; lunch 3x2 2,2; minutes 2x3 4,0; minutes 2x3 2,1; mug 6,3; eraser 1,2
81, par 9: 7x5 jaws 3,2; lunch 3x3 1,0; pitch 3x3 1,1; pitch 2x3 0,2; pitch 2x3 5,1; mug 4,1; mug 6,4
82, par 12: 7x5 jaws 4,2; minutes 2x3 0,1; minutes 2x2 3,0; lunch 2x3 3,2; pitch 2x2 4,0; pitch 2x2 0,1; mug 2,4; mug 5,3
83, par 18: 7x5 jaws 5,2; pitch 3x2 0,0; minutes 3x2 3,1; budget 3x2 0,2; budget 2x3 4,0; minutes 3x2 1,2; pitch 3x2 0,1; mug 3,0; mug 3,4
84, par 12: 7x5 jaws 5,2; minutes 3x2 2,3; lunch 3x2 1,3; minutes 2x3 0,1; minutes 2x3 1,2; lunch 2x2 1,2; mug 4,0; eraser 4,1
85, par 12: 6x5 jaws 1,2; lunch 2x2 3,2; minutes 3x3 0,2; budget 3x2 3,0; minutes 2x3 4,0; budget 3x2 3,1; mug 2,1; mug 5,3
86, par 9: 7x5 jaws 5,2; pitch 3x2 4,2; pitch 2x3 0,0; pitch 2x3 3,1; lunch 2x3 4,1; mug 4,0; mug 0,4
87, par 9: 7x5 jaws 5,2; minutes 3x3 3,2; minutes 3x3 4,1; pitch 2x3 2,1; pitch 2x3 4,0; lunch 3x2 3,1; mug 0,4; eraser 0,0
88, par 18: 7x5 jaws 1,2; pitch 2x2 5,3; budget 2x3 1,1; budget 2x2 4,1; minutes 2x2 4,0; minutes 2x2 0,3; pitch 3x2 0,1; mug 3,3; eraser 2,0
89, par 9: 7x5 jaws 5,2; minutes 3x2 0,1; lunch 2x3 1,2; minutes 3x2 1,2; minutes 3x2 4,3; lunch 2x3 2,1; mug 2,0; mug 4,2
90, par 12: 7x5 jaws 4,2; lunch 2x3 4,1; budget 2x3 1,0; minutes 3x3 4,0; minutes 2x3 0,2; budget 2x3 1,1; mug 6,4; eraser 3,3
91, par 9: 6x5 jaws 4,2; lunch 2x3 4,0; pitch 2x2 0,3; pitch 3x2 3,2; pitch 2x3 3,0; mug 4,4; mug 2,3
92, par 15: 7x5 jaws 5,2; minutes 3x2 0,0; pitch 2x2 0,2; pitch 3x3 2,0; lunch 2x2 1,1; minutes 3x2 1,0; mug 2,3; eraser 6,1
93, par 18: 7x5 jaws 1,2; budget 2x3 5,2; minutes 3x2 1,3; budget 3x3 3,0; pitch 2x2 5,2; pitch 3x3 3,2; minutes 3x2 0,1; mug 0,0; eraser 6,1
94, par 12: 7x5 jaws 1,2; minutes 3x2 3,1; lunch 2x3 4,2; lunch 2x3 0,2; minutes 2x3 3,2; minutes 3x2 3,2; mug 2,2; eraser 0,1
95, par 12: 7x5 jaws 1,2; lunch 3x2 0,3; minutes 2x3 5,1; budget 2x2 4,2; minutes 3x2 1,2; budget 2x3 1,1; mug 2,0; eraser 5,4
96, par 12: 7x5 jaws 1,2; pitch 3x2 4,0; lunch 3x2 0,2; pitch 3x2 3,0; pitch 3x2 2,3; mug 4,2; mug 6,2
97, par 9: 7x5 jaws 4,2; pitch 2x2 4,3; minutes 3x2 1,2; pitch 2x2 5,0; lunch 3x2 2,2; minutes 2x3 4,0; mug 3,0; eraser 3,1
98, par 18: 6x5 jaws 1,2; budget 2x3 4,1; minutes 3x2 3,3; pitch 3x2 0,2; pitch 2x3 4,2; budget 2x3 0,0; minutes 2x2 3,1; mug 2,1; eraser 4,0
99, par 12: 7x5 jaws 5,2; lunch 3x3 0,1; minutes 2x3 1,2; lunch 3x3 4,0; minutes 2x2 4,3; minutes 2x2 1,3; mug 1,0; eraser 2,0
100, par 15: 7x5 jaws 1,2; minutes 3x2 2,0; budget 2x3 5,0; minutes 3x2 1,0; lunch 2x3 0,1; budget 3x2 4,1; mug 5,4; eraser 3,3
101, par 12: 7x5 jaws 5,2; lunch 2x3 5,2; pitch 3x3 0,1; pitch 2x3 2,2; pitch 2x3 0,0; mug 3,0; mug 1,4
102, par 9: 7x5 jaws 5,2; minutes 3x3 3,0; pitch 3x2 1,3; lunch 3x3 3,2; pitch 2x3 4,1; minutes 3x2 4,1; mug 1,0; mug 0,4
103, par 15: 7x5 jaws 5,2; minutes 3x3 4,2; budget 2x3 3,0; pitch 3x2 3,3; budget 2x2 4,2; minutes 3x2 0,3; pitch 2x2 3,3; mug 2,2; mug 2,1
104, par 12: 7x5 jaws 1,2; minutes 3x3 4,2; lunch 2x2 0,2; minutes 2x2 3,0; lunch 3x2 4,1; minutes 2x3 3,1; mug 2,4; mug 2,1
105, par 12: 7x5 jaws 1,2; budget 2x2 3,0; budget 2x3 3,2; minutes 2x2 1,1; minutes 2x3 4,0; lunch 2x3 5,1; mug 0,4; eraser 2,0
106, par 12: 7x5 jaws 1,2; pitch 2x3 5,1; lunch 2x3 4,0; pitch 2x3 4,2; pitch 2x2 3,0; mug 3,2; mug 2,4
107, par 12: 7x5 jaws 5,2; minutes 2x3 0,2; lunch 3x3 0,1; minutes 3x3 2,2; pitch 3x2 4,2; pitch 2x3 2,0; mug 4,1; mug 0,0
108, par 15: 7x5 jaws 4,2; minutes 3x3 0,2; pitch 3x2 0,1; budget 2x3 1,2; budget 3x3 2,2; minutes 2x3 3,1; pitch 3x3 3,0; mug 6,4; mug 6,3
109, par 15: 7x5 jaws 1,2; minutes 2x2 5,0; minutes 2x2 3,1; lunch 3x2 3,0; lunch 2x3 0,1; minutes 3x2 4,3; mug 2,1; eraser 5,2
110, par 9: 7x5 jaws 4,2; lunch 3x3 0,2; minutes 3x2 0,0; budget 3x3 2,1; minutes 2x3 1,2; budget 2x3 4,0; mug 3,0; eraser 5,3
111, par 9: 6x5 jaws 1,2; pitch 2x2 0,0; pitch 3x3 3,1; lunch 2x3 3,2; pitch 2x3 4,0; mug 2,0; mug 0,4
112, par 12: 7x5 jaws 5,2; minutes 3x3 3,1; pitch 2x3 5,2; lunch 2x3 4,2; pitch 2x2 3,3; minutes 3x2 1,0; mug 1,3; eraser 2,2
113, par 21: 7x5 jaws 5,2; pitch 3x3 1,1; minutes 2x3 1,2; minutes 2x2 0,1; pitch 2x2 0,2; budget 3x2 0,3; budget 3x2 3,1; mug 6,1; mug 0,0
114, par 9: 7x5 jaws 3,2; lunch 2x2 3,0; minutes 3x3 0,2; minutes 2x2 0,0; lunch 2x3 5,1; minutes 2x2 4,0; mug 4,3; mug 2,1
115, par 12: 7x5 jaws 5,2; lunch 2x3 5,1; budget 2x3 5,0; minutes 2x3 2,2; minutes 2x3 4,0; budget 2x2 3,3; mug 0,3; mug 1,0
116, par 12: 7x5 jaws 5,2; lunch 2x3 0,2; pitch 3x3 1,0; pitch 2x2 0,3; pitch 2x3 2,1; mug 4,0; mug 6,1
117, par 12: 7x5 jaws 2,2; minutes 2x2 5,0; pitch 3x3 0,2; lunch 3x2 4,2; minutes 2x2 1,2; pitch 3x2 0,0; mug 3,1; mug 6,4
118, par 15: 7x5 jaws 1,2; minutes 3x2 3,3; pitch 2x2 1,2; budget 2x3 1,0; pitch 3x3 2,0; budget 2x3 3,1; minutes 3x2 4,3; mug 6,2; eraser 1,4
119, par 12: 7x5 jaws 5,2; minutes 3x2 3,2; lunch 2x3 5,2; minutes 2x2 2,0; lunch 2x3 5,0; minutes 2x3 1,0; mug 4,4; mug 0,0
120, par 15: 7x5 jaws 4,2; minutes 3x2 0,1; minutes 3x2 1,3; budget 2x2 1,0; budget 2x2 0,0; lunch 3x2 4,3; mug 3,0; eraser 3,1
121, par 9: 6x5 jaws 4,2; pitch 3x2 1,2; pitch 2x2 2,1; pitch 2x2 0,2; lunch 2x3 4,1; mug 2,4; mug 0,1
122, par 12: 7x5 jaws 1,2; lunch 3x2 0,0; minutes 3x3 0,1; minutes 2x2 4,2; pitch 2x3 0,0; pitch 2x3 3,0; mug 6,2; eraser 3,3
123, par 15: 7x5 jaws 5,2; minutes 2x3 4,2; minutes 2x3 3,0; pitch 3x3 4,0; budget 3x3 1,2; budget 3x2 1,1; pitch 2x2 2,3; mug 0,4; eraser 0,1
124, par 12: 6x5 jaws 4,2; lunch 3x3 2,2; minutes 2x2 0,1; minutes 2x2 1,2; minutes 2x2 1,1; lunch 2x3 2,2; mug 3,0; mug 3,1
125, par 12: 7x5 jaws 1,2; minutes 3x2 1,0; lunch 2x3 1,1; budget 2x3 4,0; minutes 2x3 2,0; budget 2x3 4,2; mug 0,1; eraser 1,4
126, par 12: 7x5 jaws 1,2; pitch 2x2 2,3; lunch 2x3 4,1; pitch 2x2 3,0; pitch 2x2 5,3; mug 5,0; eraser 2,1
127, par 9: 6x5 jaws 2,2; lunch 3x2 0,1; pitch 2x3 0,1; minutes 3x3 1,2; pitch 2x3 2,2; minutes 3x3 3,1; mug 4,0; mug 0,4
128, par 15: 6x5 jaws 1,2; pitch 2x2 1,2; budget 3x2 2,3; minutes 2x2 3,3; pitch 2x2 2,1; budget 2x3 4,0; minutes 2x3 1,0; mug 0,2; mug 5,3
129, par 9: 7x5 jaws 5,2; minutes 3x2 3,3; lunch 3x3 4,0; minutes 3x3 3,1; lunch 2x3 2,0; minutes 2x3 0,1; mug 1,4; mug 0,0
130, par 12: 7x5 jaws 1,2; budget 2x3 2,2; minutes 3x2 1,0; lunch 2x3 0,2; budget 2x2 5,2; minutes 3x2 1,2; mug 5,4; mug 4,2
131, par 12: 6x5 jaws 1,2; pitch 2x3 4,1; pitch 3x2 3,3; lunch 2x3 0,0; pitch 2x3 3,0; mug 1,3; eraser 2,3
132, par 12: 7x5 jaws 5,2; minutes 2x2 0,3; pitch 3x2 3,3; minutes 2x3 4,0; pitch 3x2 4,2; lunch 3x2 0,2; mug 6,4; mug 0,0
133, par 15: 6x5 jaws 3,2; pitch 3x3 1,0; budget 2x2 2,1; minutes 2x3 1,1; pitch 2x2 4,3; minutes 2x2 0,3; budget 3x2 0,0; mug 3,3; eraser 3,4
134, par 12: 7x5 jaws 1,2; lunch 3x3 1,0; minutes 2x3 3,2; lunch 3x2 2,1; minutes 2x3 5,0; minutes 2x2 3,2; mug 2,4; mug 0,4
135, par 9: 7x5 jaws 2,2; lunch 3x2 4,3; budget 2x3 0,0; minutes 2x3 0,1; budget 2x3 2,0; minutes 2x3 5,0; mug 1,4; eraser 2,4
136, par 9: 7x5 jaws 3,2; pitch 2x3 5,2; lunch 3x3 2,2; pitch 2x2 2,3; pitch 2x3 0,2; mug 0,0; eraser 5,0
137, par 15: 7x5 jaws 2,2; pitch 3x2 4,3; lunch 3x3 1,0; minutes 2x3 5,1; pitch 3x2 4,2; minutes 2x3 4,2; mug 3,3; eraser 1,4
138, par 15: 7x5 jaws 5,2; pitch 3x2 0,2; budget 3x2 2,1; minutes 2x3 5,2; pitch 3x2 3,3; budget 3x2 3,1; minutes 2x3 0,2; mug 0,0; eraser 6,1
139, par 9: 7x5 jaws 5,2; minutes 2x3 2,1; minutes 2x2 2,1; lunch 3x3 4,0; minutes 3x2 4,2; lunch 2x2 5,2; mug 1,2; eraser 1,0
140, par 12: 6x5 jaws 4,2; lunch 2x3 4,2; budget 2x3 0,1; minutes 3x3 1,2; budget 2x3 2,2; minutes 2x3 4,1; mug 1,0; mug 2,1
141, par 9: 7x5 jaws 1,2; pitch 2x2 4,3; lunch 3x2 2,3; pitch 2x2 4,1; pitch 3x2 2,0; mug 6,0; mug 6,1
142, par 15: 7x5 jaws 5,2; lunch 2x2 5,3; pitch 3x3 0,0; minutes 3x2 1,0; pitch 3x2 2,1; minutes 2x2 0,0; mug 3,3; eraser 4,3
143, par 15: 7x5 jaws 5,2; budget 3x2 4,3; pitch 2x3 5,0; minutes 2x3 4,0; budget 2x3 1,2; minutes 3x2 1,1; pitch 3x2 1,2; mug 0,0; eraser 1,0
144, par 15: 7x5 jaws 5,2; minutes 3x2 0,3; minutes 2x3 0,0; lunch 2x3 4,0; lunch 2x2 0,1; minutes 2x3 1,2; mug 4,3; eraser 3,0
145, par 9: 7x5 jaws 3,2; budget 2x2 0,0; lunch 2x3 1,0; minutes 3x2 2,0; budget 2x3 1,2; minutes 2x3 2,2; mug 5,0; eraser 5,4
146, par 9: 6x5 jaws 4,2; pitch 2x2 2,2; lunch 2x3 4,1; pitch 3x2 3,3; pitch 3x2 0,3; mug 2,1; eraser 1,2
147, par 9: 6x5 jaws 4,2; minutes 3x3 3,0; pitch 3x3 3,1; pitch 2x2 1,1; minutes 2x3 3,2; lunch 2x3 2,1; mug 0,2; mug 2,4
148, par 15: 7x5 jaws 4,2; minutes 3x3 2,1; minutes 2x2 5,3; pitch 3x3 3,2; budget 2x3 3,2; pitch 3x2 0,3; budget 2x3 4,1; mug 2,0; mug 3,0
149, par 12: 7x5 jaws 1,2; minutes 3x2 2,2; minutes 2x2 2,2; lunch 2x3 0,0; lunch 2x2 3,0; minutes 2x3 5,0; mug 2,0; eraser 0,4
150, par 12: 7x5 jaws 2,2; lunch 2x3 4,1; budget 3x2 4,1; minutes 2x3 5,2; budget 3x3 0,2; minutes 3x3 1,2; mug 3,1; eraser 0,1
151, par 12: 7x5 jaws 5,2; pitch 2x3 1,0; lunch 3x3 4,0; pitch 3x2 2,3; pitch 3x2 2,0; mug 3,2; eraser 0,1
152, par 12: 7x5 jaws 5,2; pitch 2x3 0,1; lunch 3x2 0,2; minutes 3x2 3,2; pitch 3x2 3,1; minutes 2x3 0,2; mug 4,4; mug 6,4
153, par 12: 7x5 jaws 3,2; budget 2x3 1,2; pitch 3x3 4,0; budget 3x3 2,2; pitch 2x3 4,0; minutes 2x3 2,0; minutes 2x2 0,3; mug 0,2; mug 0,1
154, par 12: 7x5 jaws 5,2; lunch 3x3 2,0; minutes 3x2 2,0; minutes 2x2 2,0; lunch 2x3 4,2; minutes 3x3 0,1; mug 3,3; eraser 6,0
155, par 12: 7x5 jaws 1,2; budget 3x2 0,2; budget 2x2 4,1; lunch 2x3 2,2; minutes 3x2 2,0; minutes 3x2 3,0; mug 4,3; eraser 6,3
156, par 9: 7x5 jaws 1,2; lunch 3x2 4,1; pitch 3x2 3,2; pitch 2x3 5,0; pitch 2x3 1,2; mug 4,4; mug 3,1
157, par 15: 7x5 jaws 5,2; pitch 3x2 1,1; lunch 2x2 1,3; minutes 2x3 0,1; minutes 2x2 0,3; pitch 2x2 2,0; mug 3,4; eraser 4,2
158, par 15: 7x5 jaws 5,2; budget 2x3 4,2; budget 3x2 2,1; pitch 2x3 1,0; pitch 2x2 1,2; minutes 2x3 5,1; minutes 3x2 2,0; mug 0,2; mug 6,4
159, par 9: 6x5 jaws 4,2; minutes 2x2 2,0; lunch 2x3 4,1; minutes 3x2 1,2; lunch 2x2 4,1; minutes 3x2 1,1; mug 0,3; eraser 1,4
160, par 9: 7x5 jaws 4,2; lunch 3x3 0,1; budget 3x2 4,1; budget 2x2 2,3; minutes 3x2 3,3; minutes 2x3 4,2; mug 3,1; eraser 0,0
161, par 12: 7x5 jaws 1,2; pitch 3x3 3,2; lunch 2x2 2,0; pitch 2x2 2,3; pitch 2x3 5,1; mug 1,4; mug 2,2
162, par 9: 7x5 jaws 2,2; minutes 2x3 3,0; minutes 2x2 0,1; pitch 3x2 0,3; pitch 2x3 2,1; lunch 2x2 1,1; mug 4,4; mug 6,1
163, par 15: 7x5 jaws 4,2; minutes 3x2 1,1; pitch 2x3 4,0; budget 2x3 4,1; pitch 3x2 2,2; minutes 2x3 0,2; budget 2x3 0,0; mug 5,4; mug 6,3
164, par 12: 7x5 jaws 5,2; lunch 3x3 2,2; lunch 2x3 5,2; minutes 3x3 1,1; minutes 2x2 3,3; minutes 3x3 1,0; mug 6,0; eraser 4,1
165, par 12: 7x5 jaws 1,2; minutes 2x2 3,3; budget 2x3 0,1; minutes 3x2 4,1; budget 3x2 2,2; lunch 2x3 4,2; mug 3,0; mug 2,1
166, par 9: 7x5 jaws 4,2; pitch 2x2 0,2; pitch 2x3 1,0; pitch 3x3 1,2; lunch 2x3 1,1; mug 0,0; eraser 3,1
167, par 12: 7x5 jaws 1,2; pitch 2x3 2,2; pitch 2x2 1,1; lunch 3x2 4,3; minutes 3x2 3,2; minutes 2x3 5,2; mug 0,4; eraser 1,4
168, par 15: 7x5 jaws 2,2; pitch 2x2 5,1; budget 2x3 1,2; pitch 3x3 2,1; minutes 2x2 4,1; budget 2x2 3,0; minutes 3x3 2,2; mug 6,3; eraser 0,3
169, par 9: 7x5 jaws 3,2; minutes 3x2 1,0; lunch 3x3 3,2; lunch 3x2 3,2; minutes 3x2 3,1; minutes 3x2 2,1; mug 6,2; mug 1,4
170, par 9: 7x5 jaws 4,2; budget 2x3 1,2; minutes 2x2 2,0; minutes 2x2 3,3; budget 2x3 4,1; lunch 2x3 5,0; mug 6,3; mug 1,1
171, par 9: 6x5 jaws 2,2; pitch 3x2 0,1; pitch 3x3 0,2; lunch 2x3 1,1; pitch 2x3 4,1; mug 5,4; eraser 3,2
172, par 9: 7x5 jaws 2,2; minutes 2x2 4,3; minutes 3x2 3,1; pitch 2x3 1,2; lunch 2x3 0,2; pitch 2x2 0,2; mug 6,1; mug 3,3
173, par 15: 7x5 jaws 1,2; pitch 2x3 0,2; budget 3x3 2,0; minutes 3x3 4,0; minutes 2x2 1,1; budget 2x3 5,0; pitch 2x2 1,2; mug 3,3; mug 2,4
174, par 9: 6x5 jaws 4,2; minutes 3x2 1,0; minutes 2x3 1,2; lunch 2x3 4,1; minutes 2x2 4,0; lunch 2x3 1,1; mug 0,2; eraser 0,0
175, par 12: 7x5 jaws 1,2; lunch 2x3 4,1; minutes 2x3 0,0; minutes 3x3 3,0; budget 3x2 3,1; budget 3x2 4,0; mug 5,4; eraser 6,3
176, par 9: 7x5 jaws 5,2; pitch 2x3 1,0; pitch 2x3 4,1; lunch 2x3 4,2; pitch 3x2 2,3; mug 3,2; eraser 0,4
177, par 12: 7x5 jaws 5,2; pitch 3x2 1,2; minutes 2x3 2,2; minutes 2x3 2,1; pitch 3x3 4,1; lunch 2x3 5,1; mug 1,1; mug 4,0
178, par 15: 7x5 jaws 5,2; budget 3x3 3,1; pitch 3x3 4,0; budget 2x3 0,1; pitch 2x3 3,2; minutes 3x2 4,1; minutes 2x3 4,2; mug 2,0; eraser 6,4
179, par 9: 6x5 jaws 4,2; minutes 2x2 2,0; lunch 3x3 3,0; minutes 2x3 2,1; minutes 3x2 3,0; lunch 3x3 2,2; mug 5,3; mug 0,2
180, par 18: 7x5 jaws 5,2; lunch 3x2 1,1; minutes 2x2 1,0; budget 2x3 1,2; budget 2x2 0,0; minutes 2x2 1,1; mug 3,0; mug 4,3
181, par 12: 7x5 jaws 1,2; pitch 2x3 4,1; lunch 3x2 1,1; pitch 2x3 4,0; pitch 3x2 3,0; mug 6,2; mug 0,4
182, par 12: 6x5 jaws 1,2; pitch 2x2 0,0; lunch 2x2 4,0; minutes 2x2 3,2; pitch 2x3 4,1; minutes 2x3 3,0; mug 0,3; eraser 2,0
183, par 18: 7x5 jaws 1,2; budget 2x3 4,2; pitch 3x2 4,2; pitch 2x2 3,3; minutes 2x3 0,0; budget 2x3 0,2; minutes 3x2 4,1; mug 6,4; mug 5,0
184, par 12: 7x5 jaws 5,2; lunch 3x2 1,2; lunch 2x2 5,1; minutes 2x3 1,2; minutes 2x3 5,2; minutes 2x2 0,0; mug 2,1; eraser 0,2
185, par 12: 7x5 jaws 5,2; budget 2x2 5,3; minutes 3x3 1,1; budget 3x2 1,2; minutes 3x3 0,2; lunch 3x3 4,0; mug 2,0; eraser 3,4
186, par 12: 7x5 jaws 1,2; pitch 3x2 3,3; pitch 3x2 4,2; lunch 2x3 5,2; pitch 2x2 5,1; mug 3,1; mug 1,3
187, par 12: 7x5 jaws 1,2; minutes 2x3 3,1; minutes 2x3 3,2; pitch 2x2 3,3; pitch 2x2 1,0; lunch 3x2 0,2; mug 6,4; mug 6,2
188, par 15: 7x5 jaws 5,2; minutes 3x2 4,1; budget 2x3 5,2; minutes 3x2 4,2; pitch 3x2 3,2; budget 2x3 1,1; pitch 2x3 0,0; mug 6,0; mug 4,4
189, par 12: 7x5 jaws 1,2; minutes 2x2 5,3; minutes 2x3 5,0; lunch 2x2 2,3; lunch 3x2 3,3; minutes 2x3 0,0; mug 2,0; eraser 4,1
190, par 12: 7x5 jaws 1,2; lunch 2x3 5,0; minutes 2x3 5,1; budget 3x3 3,0; minutes 2x2 2,0; budget 3x2 4,2; mug 2,3; mug 6,4
191, par 9: 7x5 jaws 4,2; pitch 2x3 0,2; lunch 2x3 4,0; pitch 2x3 5,0; pitch 3x3 4,2; mug 2,3; eraser 2,4
192, par 12: 7x5 jaws 5,2; lunch 3x2 1,0; minutes 2x3 4,2; pitch 2x2 5,2; pitch 2x3 0,2; minutes 2x2 5,1; mug 3,3; mug 3,4
193, par 15: 7x5 jaws 2,2; budget 2x3 2,1; minutes 2x2 5,3; minutes 3x2 2,1; pitch 2x2 3,3; pitch 2x2 1,0; budget 2x3 5,0; mug 4,0; eraser 1,2
194, par 9: 7x5 jaws 1,2; lunch 3x3 1,1; minutes 3x2 3,3; minutes 2x3 2,0; minutes 2x3 3,0; lunch 3x3 1,2; mug 6,0; mug 5,2
195, par 12: 7x5 jaws 4,2; minutes 2x3 4,2; minutes 3x2 0,3; lunch 2x3 1,0; budget 2x3 3,0; budget 2x2 1,3; mug 3,3; mug 5,0
196, par 9: 6x5 jaws 4,2; lunch 2x3 3,1; pitch 2x2 4,1; pitch 2x3 1,2; pitch 2x3 0,2; mug 4,4; mug 5,4
197, par 15: 7x5 jaws 5,2; lunch 2x2 1,0; pitch 2x3 2,2; minutes 2x3 5,2; pitch 2x3 1,1; minutes 2x3 0,1; mug 4,3; mug 1,4
198, par 12: 7x5 jaws 2,2; minutes 3x3 1,0; minutes 3x3 3,0; pitch 2x3 4,0; budget 2x2 1,1; pitch 3x2 4,1; budget 2x3 0,0; mug 4,4; mug 5,3
199, par 9: 6x5 jaws 1,2; lunch 3x2 3,0; minutes 3x2 3,2; lunch 2x2 0,3; minutes 2x2 3,2; minutes 3x2 2,0; mug 2,2; eraser 0,0
200, par 9: 7x5 jaws 3,2; budget 2x3 4,1; minutes 2x3 5,0; budget 3x3 2,0; minutes 3x2 2,1; lunch 3x3 1,0; mug 2,4; mug 3,4
201, par 12: 6x5 jaws 4,2; lunch 2x3 0,2; pitch 3x2 3,3; pitch 2x3 0,0; pitch 2x3 0,1; mug 3,0; eraser 2,1
202, par 12: 7x5 jaws 3,2; lunch 3x3 3,2; pitch 2x3 2,0; minutes 2x3 3,0; minutes 2x2 5,3; pitch 2x2 0,0; mug 6,1; eraser 2,4
203, par 21: 7x5 jaws 5,2; minutes 2x3 2,2; pitch 3x3 2,0; budget 2x3 1,1; minutes 3x3 0,2; budget 2x3 0,0; pitch 2x2 1,3; mug 6,1; mug 5,4
204, par 12: 7x5 jaws 4,2; lunch 3x3 3,2; lunch 3x2 3,3; minutes 2x3 1,0; minutes 2x3 0,0; minutes 2x2 4,3; mug 3,1; eraser 6,0
205, par 9: 7x5 jaws 2,2; budget 3x2 4,0; minutes 3x2 3,2; lunch 2x3 2,0; minutes 3x2 1,2; budget 2x3 2,2; mug 6,4; mug 5,4
206, par 12: 7x5 jaws 1,2; pitch 3x3 3,0; pitch 3x2 0,3; pitch 2x3 5,0; lunch 3x2 3,0; mug 6,4; mug 2,1
207, par 12: 7x5 jaws 2,2; minutes 3x3 1,1; pitch 3x2 0,0; pitch 3x3 2,2; minutes 2x2 0,1; lunch 3x3 0,2; mug 5,1; eraser 5,3
208, par 21: 7x5 jaws 5,2; minutes 2x3 1,1; budget 2x3 1,0; minutes 2x2 0,0; pitch 3x2 2,1; pitch 2x2 1,0; budget 2x3 3,1; mug 6,4; eraser 4,4
209, par 9: 7x5 jaws 4,2; minutes 2x3 3,2; lunch 3x3 4,2; minutes 2x3 3,0; lunch 2x3 4,0; minutes 2x3 5,1; mug 0,3; mug 2,3
210, par 15: 7x5 jaws 5,2; minutes 2x3 0,0; budget 2x3 4,0; budget 2x3 0,1; minutes 2x2 1,1; lunch 3x2 3,2; mug 2,0; mug 6,2
211, par 9: 6x5 jaws 4,2; pitch 2x2 1,0; lunch 2x3 4,0; pitch 2x3 3,2; pitch 3x3 1,2; mug 3,0; mug 3,1
212, par 9: 6x5 jaws 1,2; lunch 2x3 4,1; pitch 3x2 2,2; minutes 3x2 3,3; minutes 2x3 0,1; pitch 3x2 0,1; mug 3,1; eraser 1,4
213, par 18: 7x5 jaws 5,2; minutes 2x3 0,1; pitch 3x2 3,1; budget 3x2 4,3; budget 3x3 4,0; pitch 2x3 0,0; minutes 2x3 4,1; mug 2,4; eraser 3,0
214, par 12: 7x5 jaws 1,2; minutes 3x2 3,3; lunch 3x2 2,3; minutes 3x2 0,3; minutes 2x3 4,0; lunch 2x2 1,1; mug 3,2; eraser 2,0
215, par 12: 6x5 jaws 2,2; budget 2x2 4,0; lunch 3x3 2,2; minutes 2x3 3,1; budget 2x3 0,1; minutes 3x2 0,3; mug 5,4; eraser 3,0
216, par 9: 7x5 jaws 2,2; pitch 2x3 4,0; lunch 3x3 0,1; pitch 2x3 0,1; pitch 3x2 0,0; mug 3,1; mug 6,3
217, par 9: 7x5 jaws 5,2; pitch 2x3 5,0; minutes 2x2 4,1; lunch 3x2 2,0; pitch 2x3 5,1; minutes 2x3 2,0; mug 0,3; mug 2,4
218, par 18: 7x5 jaws 1,2; minutes 2x3 5,0; budget 3x2 1,1; pitch 2x3 5,2; minutes 3x2 0,1; pitch 3x2 2,0; budget 3x2 3,0; mug 2,3; mug 3,4
219, par 12: 7x5 jaws 1,2; minutes 3x2 1,0; minutes 2x3 1,1; lunch 2x3 0,2; minutes 2x3 5,2; lunch 3x2 1,1; mug 4,3; mug 2,4
220, par 12: 7x5 jaws 5,2; lunch 2x2 2,0; budget 2x3 5,2; minutes 2x3 1,0; budget 2x3 2,2; minutes 2x3 4,1; mug 1,4; mug 4,0
221, par 9: 7x5 jaws 1,2; lunch 2x3 0,0; pitch 2x2 0,0; pitch 3x2 1,2; pitch 2x3 5,0; mug 5,4; eraser 1,4
222, par 12: 7x5 jaws 2,2; minutes 3x2 4,0; lunch 2x3 1,0; minutes 3x3 0,2; pitch 2x2 2,2; pitch 3x2 4,2; mug 0,0; eraser 3,0
223, par 18: 7x5 jaws 5,2; budget 3x2 2,3; budget 3x2 2,0; pitch 2x3 3,2; minutes 2x3 0,1; pitch 2x2 0,3; minutes 2x3 4,1; mug 6,3; eraser 5,4
224, par 9: 7x5 jaws 3,2; minutes 3x2 2,1; lunch 3x3 1,0; lunch 2x3 2,1; minutes 2x3 2,2; minutes 2x2 5,2; mug 4,4; mug 0,2
225, par 9: 7x5 jaws 5,2; budget 3x2 4,0; lunch 3x3 4,2; minutes 3x2 2,0; minutes 2x3 5,2; budget 2x2 5,2; mug 1,2; mug 0,2
226, par 12: 7x5 jaws 1,2; lunch 3x3 0,0; pitch 2x3 1,1; pitch 3x2 4,1; pitch 3x2 2,3; mug 5,0; mug 3,2
227, par 12: 7x5 jaws 1,2; minutes 3x3 4,1; pitch 3x3 2,2; lunch 2x3 0,0; minutes 3x2 3,3; pitch 2x3 2,1; mug 0,3; mug 0,4
228, par 15: 7x5 jaws 1,2; budget 2x3 0,1; pitch 3x2 0,1; minutes 2x3 4,2; budget 2x3 2,2; minutes 2x3 1,2; pitch 3x2 2,0; mug 6,2; eraser 6,4
229, par 12: 7x5 jaws 2,2; lunch 3x3 0,0; lunch 2x2 2,1; minutes 3x3 0,1; minutes 2x3 4,0; minutes 3x2 3,2; mug 6,0; eraser 5,4
230, par 15: 7x5 jaws 5,2; lunch 2x2 2,3; budget 2x3 2,0; minutes 2x3 3,0; budget 2x2 0,0; minutes 2x3 0,2; mug 5,4; mug 6,0
231, par 9: 7x5 jaws 1,2; pitch 3x2 0,0; lunch 3x3 3,2; pitch 3x2 0,3; pitch 2x3 3,1; mug 2,2; eraser 4,0
232, par 12: 7x5 jaws 1,2; pitch 2x3 5,2; minutes 3x3 0,2; pitch 3x2 0,1; minutes 3x2 2,3; lunch 3x2 1,2; mug 6,1; mug 3,1
233, par 18: 7x5 jaws 2,2; budget 3x2 1,3; budget 3x2 4,0; pitch 2x3 5,2; minutes 3x3 4,1; minutes 2x2 0,2; pitch 2x3 4,0; mug 3,1; mug 3,0
234, par 9: 7x5 jaws 5,2; lunch 3x2 0,2; minutes 3x3 3,2; minutes 3x3 1,2; minutes 2x2 1,2; lunch 3x3 4,1; mug 0,0; mug 1,0
235, par 9: 6x5 jaws 1,2; lunch 2x3 0,2; budget 3x2 0,2; minutes 3x3 1,2; minutes 2x2 2,0; budget 3x2 0,1; mug 4,2; eraser 0,0
236, par 12: 7x5 jaws 5,2; pitch 2x3 0,1; pitch 3x3 2,2; lunch 3x2 3,2; pitch 3x2 0,2; mug 6,1; eraser 2,1
237, par 12: 7x5 jaws 1,2; minutes 2x2 5,1; pitch 3x2 0,2; lunch 3x2 1,3; pitch 2x3 5,2; minutes 2x3 1,1; mug 5,0; mug 0,0
238, par 18: 7x5 jaws 5,2; pitch 2x2 4,0; budget 3x2 3,3; minutes 3x3 0,2; budget 2x2 5,3; pitch 2x3 2,1; minutes 2x2 1,3; mug 0,1; eraser 4,2
239, par 12: 7x5 jaws 5,2; lunch 2x2 2,3; minutes 3x2 2,2; minutes 3x3 0,0; minutes 2x3 0,0; lunch 2x2 4,1; mug 3,1; eraser 4,4
240, par 12: 7x5 jaws 2,2; lunch 3x2 1,3; budget 3x3 0,2; budget 2x2 5,0; minutes 3x2 2,2; minutes 3x3 1,0; mug 6,3; mug 4,1
241, par 12: 6x5 jaws 4,2; pitch 2x2 1,2; pitch 3x2 1,3; pitch 3x2 0,0; lunch 3x2 3,0; mug 0,4; mug 3,2
242, par 9: 6x5 jaws 4,2; pitch 2x3 4,0; pitch 2x2 4,1; minutes 3x2 1,3; minutes 2x3 3,2; lunch 3x2 3,2; mug 3,0; mug 0,1
243, par 12: 7x5 jaws 2,2; minutes 2x3 3,1; pitch 3x2 0,0; budget 3x2 1,1; minutes 3x3 3,2; budget 3x2 4,3; pitch 2x3 1,1; mug 5,0; mug 3,0
244, par 9: 7x5 jaws 1,2; lunch 2x3 0,0; lunch 3x3 0,2; minutes 3x2 1,1; minutes 2x2 1,0; minutes 2x3 2,0; mug 3,4; mug 6,4
245, par 12: 7x5 jaws 3,2; budget 2x3 0,2; minutes 3x2 1,3; minutes 2x3 5,2; budget 3x2 1,0; lunch 3x2 0,3; mug 4,2; eraser 4,4
246, par 12: 7x5 jaws 1,2; pitch 2x3 4,0; pitch 2x3 3,2; lunch 3x3 1,0; pitch 3x2 4,1; mug 0,4; eraser 2,4
247, par 15: 7x5 jaws 5,2; minutes 3x2 0,3; pitch 3x2 2,1; lunch 2x2 5,1; pitch 2x2 2,3; minutes 2x3 0,0; mug 3,0; mug 2,0
248, par 18: 7x5 jaws 5,2; minutes 3x3 4,0; minutes 2x3 5,0; budget 2x2 0,3; budget 2x3 5,1; pitch 2x2 3,1; pitch 2x2 1,0; mug 1,2; eraser 4,3
249, par 12: 7x5 jaws 2,2; lunch 3x2 0,1; minutes 2x3 4,1; minutes 2x3 5,0; lunch 2x3 1,1; minutes 3x2 1,2; mug 2,4; mug 1,0
250, par 9: 6x5 jaws 1,2; minutes 3x3 2,1; budget 3x3 1,1; budget 2x2 4,1; minutes 3x3 1,2; lunch 2x2 1,3; mug 0,1; eraser 0,0
251, par 12: 7x5 jaws 1,2; pitch 2x3 4,0; pitch 2x3 5,1; pitch 3x3 3,2; lunch 3x3 2,2; mug 0,0; eraser 2,1
252, par 15: 7x5 jaws 1,2; pitch 3x3 3,0; lunch 2x2 4,0; pitch 2x2 3,1; minutes 3x2 3,2; minutes 3x3 4,2; mug 2,2; mug 0,3
253, par 15: 7x5 jaws 1,2; budget 2x2 1,1; minutes 3x3 0,2; budget 3x3 4,0; minutes 2x3 3,1; pitch 2x2 0,2; pitch 3x2 2,0; mug 5,3; mug 4,4
254, par 9: 6x5 jaws 4,2; minutes 3x3 2,2; minutes 2x2 1,3; minutes 3x2 1,2; lunch 2x3 4,2; lunch 3x2 3,2; mug 0,0; eraser 0,1
255, par 12: 6x5 jaws 4,2; lunch 2x3 3,1; minutes 2x2 0,0; budget 2x3 0,2; minutes 3x2 3,1; budget 2x3 3,0; mug 2,0; eraser 2,4
256, par 12: 7x5 jaws 1,2; pitch 2x2 5,1; pitch 3x2 2,2; lunch 2x3 1,1; pitch 3x2 4,2; mug 0,2; eraser 3,1
257, par 12: 6x5 jaws 1,2; lunch 2x2 0,2; pitch 2x3 1,1; pitch 2x3 3,1; minutes 2x2 3,0; minutes 3x2 0,1; mug 0,4; mug 5,2
258, par 15: 7x5 jaws 3,2; pitch 2x3 0,2; minutes 3x3 3,0; pitch 3x2 3,3; budget 3x3 3,1; minutes 2x3 5,1; budget 2x2 5,0; mug 2,2; eraser 2,0
259, par 12: 7x5 jaws 4,2; minutes 2x3 0,2; minutes 3x2 0,1; lunch 3x2 4,2; minutes 2x3 1,0; lunch 3x2 4,0; mug 2,3; mug 3,2
260, par 9: 7x5 jaws 4,2; lunch 3x2 1,3; minutes 3x2 3,3; budget 2x3 4,0; budget 2x3 1,1; minutes 3x3 2,2; mug 2,0; mug 0,3
261, par 9: 6x5 jaws 3,2; lunch 3x3 2,2; pitch 2x2 3,2; pitch 2x3 4,2; pitch 3x2 1,1; mug 1,3; eraser 0,0
262, par 12: 7x5 jaws 5,2; minutes 2x3 1,0; minutes 3x2 4,2; pitch 2x3 3,2; lunch 3x2 4,3; pitch 2x3 0,0; mug 0,4; mug 2,3
263, par 12: 7x5 jaws 3,2; pitch 2x3 2,2; pitch 3x2 2,0; minutes 3x2 0,1; minutes 2x3 5,1; budget 3x2 0,2; budget 2x2 5,1; mug 4,4; eraser 5,0
264, par 9: 6x5 jaws 2,2; minutes 3x2 1,1; minutes 3x2 1,2; minutes 2x3 0,0; lunch 3x3 0,1; lunch 2x2 2,3; mug 5,1; eraser 4,0
265, par 9: 7x5 jaws 5,2; lunch 2x3 3,0; minutes 2x3 4,2; budget 2x2 2,0; budget 2x2 5,1; minutes 3x2 3,3; mug 1,4; eraser 0,0
266, par 12: 7x5 jaws 1,2; pitch 3x2 2,2; lunch 3x3 0,2; pitch 2x3 4,2; pitch 2x3 5,1; mug 3,4; mug 0,1
267, par 12: 7x5 jaws 5,2; pitch 3x2 1,1; minutes 2x3 4,1; minutes 2x2 0,1; pitch 2x3 5,0; lunch 2x3 1,2; mug 4,0; eraser 4,4
268, par 18: 7x5 jaws 1,2; budget 2x3 5,0; minutes 2x3 5,2; minutes 3x2 1,0; pitch 2x3 2,1; budget 3x3 2,0; pitch 2x2 5,2; mug 0,3; mug 0,4
269, par 12: 7x5 jaws 1,2; minutes 2x3 1,0; lunch 2x3 1,1; lunch 3x2 0,2; minutes 3x3 4,2; minutes 3x2 4,3; mug 2,4; mug 6,0
270, par 18: 7x5 jaws 5,2; lunch 2x3 5,2; budget 2x2 0,2; minutes 2x3 0,0; budget 2x2 0,1; minutes 3x2 4,3; mug 3,3; eraser 2,0
271, par 9: 6x5 jaws 4,2; pitch 2x2 1,1; lunch 3x2 1,3; pitch 2x3 4,0; pitch 2x2 0,0; mug 4,3; eraser 3,2
272, par 9: 7x5 jaws 2,2; lunch 2x3 4,0; pitch 2x3 2,2; pitch 3x2 1,3; minutes 3x2 3,0; minutes 2x2 1,1; mug 5,3; mug 1,0
273, par 15: 7x5 jaws 2,2; budget 2x3 4,2; budget 2x3 5,0; pitch 2x2 4,0; minutes 2x3 1,1; minutes 2x3 0,0; pitch 2x2 0,2; mug 3,0; eraser 0,4
274, par 12: 7x5 jaws 1,2; minutes 3x2 0,2; minutes 2x3 3,2; lunch 3x3 0,0; lunch 2x3 5,0; minutes 2x2 5,2; mug 4,1; eraser 5,4
275, par 12: 6x5 jaws 4,2; budget 2x3 4,0; minutes 2x2 0,2; minutes 3x3 2,0; lunch 3x2 1,0; budget 2x3 1,2; mug 4,3; eraser 3,3
276, par 9: 7x5 jaws 2,2; pitch 2x3 4,2; lunch 2x3 1,2; pitch 3x2 0,2; pitch 2x3 5,2; mug 0,1; mug 3,3
277, par 12: 6x5 jaws 4,2; pitch 3x2 0,3; minutes 3x3 3,1; pitch 2x2 3,2; lunch 2x3 4,2; minutes 2x2 3,0; mug 1,0; mug 3,4
278, par 15: 7x5 jaws 1,2; pitch 2x2 2,2; budget 3x3 4,2; pitch 2x3 5,2; minutes 2x3 0,2; minutes 3x2 0,2; budget 2x3 0,1; mug 4,1; eraser 2,1
279, par 12: 7x5 jaws 2,2; minutes 2x3 1,2; lunch 3x2 0,2; lunch 3x3 0,0; minutes 2x2 5,3; minutes 2x2 1,1; mug 4,0; eraser 4,1
280, par 12: 6x5 jaws 4,2; budget 2x3 2,0; minutes 3x2 2,3; budget 2x2 0,2; minutes 2x3 1,1; lunch 2x3 4,2; mug 0,1; mug 5,1
281, par 12: 7x5 jaws 1,2; lunch 2x3 0,0; pitch 2x3 5,2; pitch 2x3 3,1; pitch 3x2 2,0; mug 6,0; eraser 0,4
282, par 12: 6x5 jaws 1,2; pitch 3x2 0,1; lunch 2x3 4,2; pitch 2x2 4,0; minutes 3x2 1,1; minutes 2x3 4,1; mug 0,0; eraser 3,3
283, par 12: 7x5 jaws 3,2; pitch 3x3 2,0; budget 3x3 4,0; pitch 3x2 2,2; minutes 3x2 2,1; budget 2x3 1,0; minutes 2x2 1,0; mug 1,3; mug 0,2
284, par 15: 7x5 jaws 1,2; minutes 2x2 4,1; minutes 2x3 5,0; lunch 2x2 2,0; lunch 3x2 0,2; minutes 3x2 4,0; mug 1,4; mug 5,3
285, par 15: 7x5 jaws 1,2; lunch 2x3 0,0; budget 3x2 1,3; minutes 2x3 5,0; budget 2x3 2,2; minutes 3x2 4,1; mug 6,4; eraser 2,0
286, par 12: 7x5 jaws 5,2; pitch 2x3 2,0; lunch 2x2 2,3; pitch 2x2 0,3; pitch 2x3 2,1; mug 6,2; eraser 4,2
287, par 9: 7x5 jaws 2,2; pitch 2x2 3,0; minutes 2x3 1,0; lunch 3x3 1,2; pitch 3x2 1,2; minutes 3x2 1,1; mug 5,0; eraser 0,2
288, par 15: 7x5 jaws 2,2; minutes 2x2 1,0; minutes 3x2 0,3; budget 2x2 4,1; budget 3x2 3,0; pitch 3x2 0,2; pitch 2x2 4,3; mug 6,2; mug 3,3
289, par 12: 7x5 jaws 1,2; lunch 2x3 2,0; minutes 2x3 5,0; lunch 3x2 4,2; minutes 3x2 4,3; minutes 2x3 4,2; mug 2,4; mug 1,3
290, par 12: 6x5 jaws 3,2; lunch 3x2 2,1; minutes 3x2 3,2; minutes 2x3 0,2; budget 2x3 0,1; budget 3x2 1,3; mug 2,0; mug 4,0
291, par 9: 7x5 jaws 2,2; pitch 2x3 5,1; pitch 3x2 2,1; lunch 2x3 1,0; pitch 2x3 4,2; mug 0,1; mug 5,0
292, par 15: 7x5 jaws 1,2; pitch 3x3 2,1; lunch 2x3 0,0; minutes 3x2 4,0; pitch 3x2 3,2; minutes 2x3 5,0; mug 6,3; mug 4,4
293, par 12: 7x5 jaws 2,2; budget 3x2 0,0; pitch 3x3 4,0; minutes 3x2 2,2; pitch 3x2 1,1; budget 3x2 2,3; minutes 2x3 1,0; mug 3,0; mug 0,3
294, par 12: 7x5 jaws 5,2; lunch 2x3 5,2; minutes 2x2 0,2; minutes 2x2 3,1; minutes 2x2 5,2; lunch 3x3 3,2; mug 2,2; eraser 6,1
295, par 9: 7x5 jaws 3,2; lunch 2x3 4,2; minutes 2x3 3,1; budget 3x2 2,0; budget 3x2 0,3; minutes 3x2 1,0; mug 3,4; mug 2,2
296, par 9: 6x5 jaws 1,2; pitch 2x3 4,0; pitch 2x3 1,2; pitch 2x2 2,3; lunch 2x3 4,2; mug 3,2; mug 0,3
297, par 12: 7x5 jaws 5,2; minutes 2x3 1,1; minutes 2x3 2,2; pitch 3x2 0,2; pitch 2x3 2,0; lunch 2x3 3,2; mug 5,4; mug 0,1
298, par 15: 7x5 jaws 4,2; minutes 2x3 4,2; minutes 2x2 0,0; budget 2x3 5,2; budget 2x3 1,0; pitch 3x2 2,0; pitch 2x3 1,2; mug 0,3; mug 5,0
299, par 9: 7x5 jaws 5,2; minutes 2x3 1,0; lunch 2x3 4,1; lunch 3x2 3,2; minutes 2x2 1,1; minutes 3x2 2,0; mug 1,3; mug 2,4
300, par 12: 7x5 jaws 1,2; lunch 3x3 1,2; budget 2x3 2,2; minutes 3x3 0,0; minutes 2x2 5,1; budget 3x2 4,0; mug 0,3; mug 4,3
301, par 12: 7x5 jaws 2,2; pitch 2x2 3,0; lunch 2x3 1,1; pitch 2x3 5,2; pitch 2x2 4,0; mug 4,3; mug 3,3
302, par 15: 7x5 jaws 1,2; pitch 2x3 4,1; minutes 2x3 5,0; pitch 2x2 1,1; lunch 2x2 5,3; minutes 2x3 5,1; mug 3,0; eraser 4,4
303, par 18: 7x5 jaws 1,2; minutes 2x2 5,1; minutes 2x2 3,1; budget 2x3 4,0; budget 2x3 1,2; pitch 2x3 3,2; pitch 3x3 0,1; mug 2,0; mug 0,0
304, par 9: 6x5 jaws 1,2; lunch 3x3 0,0; minutes 3x2 0,1; minutes 2x2 2,2; minutes 2x3 1,1; lunch 2x3 1,2; mug 4,0; mug 3,0
305, par 12: 7x5 jaws 1,2; budget 2x3 1,2; budget 2x3 5,0; minutes 3x2 0,0; minutes 2x2 0,1; lunch 2x3 1,0; mug 3,1; mug 4,1
306, par 15: 7x5 jaws 5,2; lunch 2x3 4,1; pitch 2x3 0,0; pitch 2x3 0,1; pitch 3x2 1,0; mug 5,4; mug 3,2
307, par 12: 7x5 jaws 5,2; pitch 2x2 3,2; minutes 3x2 0,3; pitch 2x3 4,1; minutes 2x3 5,1; lunch 3x3 4,2; mug 1,2; mug 0,0
308, par 12: 7x5 jaws 3,2; pitch 3x2 3,1; pitch 2x3 1,1; minutes 3x2 2,3; budget 2x3 4,2; budget 2x3 3,0; minutes 2x3 2,1; mug 6,4; mug 6,2
309, par 9: 6x5 jaws 2,2; lunch 3x3 0,1; lunch 3x2 0,1; minutes 2x2 2,0; minutes 2x3 1,2; minutes 3x3 2,2; mug 0,4; eraser 5,3
310, par 9: 7x5 jaws 3,2; budget 2x3 3,0; minutes 3x2 4,2; budget 2x3 1,0; minutes 3x2 2,1; lunch 3x2 1,1; mug 5,4; eraser 1,3
311, par 12: 7x5 jaws 5,2; pitch 2x3 0,0; pitch 2x2 2,2; pitch 2x3 5,0; lunch 2x2 1,2; mug 4,1; mug 4,2
312, par 9: 6x5 jaws 4,2; minutes 3x3 1,0; lunch 2x3 2,2; minutes 2x2 4,1; pitch 3x2 0,3; pitch 2x3 2,1; mug 5,4; mug 0,2
313, par 15: 7x5 jaws 5,2; budget 2x3 5,1; pitch 3x2 1,1; pitch 2x2 4,2; minutes 2x2 3,1; minutes 3x2 4,1; budget 3x2 0,3; mug 4,0; eraser 3,0
314, par 12: 7x5 jaws 5,2; lunch 2x2 3,3; lunch 3x2 3,2; minutes 3x2 1,0; minutes 2x3 3,1; minutes 2x3 0,0; mug 4,0; mug 6,4
315, par 9: 7x5 jaws 4,2; budget 3x2 4,0; budget 3x3 2,0; minutes 3x2 2,3; minutes 2x3 1,2; lunch 2x2 0,3; mug 5,4; eraser 0,2
316, par 9: 6x5 jaws 2,2; pitch 3x3 2,1; lunch 3x3 0,2; pitch 2x3 2,1; pitch 3x2 1,0; mug 5,4; mug 0,1
317, par 9: 7x5 jaws 5,2; pitch 3x3 2,2; minutes 2x3 2,0; pitch 3x3 4,0; minutes 3x3 1,2; lunch 3x2 0,1; mug 0,3; eraser 5,4
318, par 15: 7x5 jaws 2,2; minutes 2x2 2,1; budget 3x2 4,3; pitch 3x2 2,2; budget 2x2 1,2; pitch 2x3 0,0; minutes 2x2 4,0; mug 3,4; mug 6,0
319, par 9: 6x5 jaws 4,2; lunch 3x2 3,2; minutes 2x2 4,2; minutes 3x2 0,2; lunch 3x3 3,0; minutes 2x2 1,1; mug 0,0; eraser 1,4
320, par 9: 7x5 jaws 4,2; budget 3x2 4,0; lunch 3x2 1,1; minutes 3x2 4,3; minutes 2x2 4,3; budget 2x3 1,1; mug 5,2; eraser 0,2
321, par 12: 7x5 jaws 1,2; lunch 2x3 3,1; pitch 2x2 3,1; pitch 2x2 3,0; pitch 2x3 5,1; mug 2,1; eraser 3,4
322, par 12: 7x5 jaws 1,2; minutes 2x2 0,0; pitch 3x3 2,1; minutes 3x2 4,1; pitch 3x2 3,1; lunch 3x3 0,1; mug 3,0; eraser 2,4
323, par 15: 7x5 jaws 5,2; pitch 3x3 4,1; pitch 3x3 0,2; budget 3x2 3,3; minutes 3x2 1,3; budget 3x2 4,1; minutes 3x3 3,1; mug 2,1; mug 6,0
324, par 9: 7x5 jaws 4,2; minutes 3x2 0,0; lunch 2x3 3,2; lunch 3x2 2,3; minutes 3x3 1,2; minutes 2x3 1,0; mug 6,2; mug 0,3
325, par 15: 7x5 jaws 1,2; budget 2x3 5,2; lunch 3x2 3,3; minutes 2x3 5,0; budget 3x2 1,1; minutes 2x3 0,2; mug 0,1; mug 2,0
326, par 9: 7x5 jaws 1,2; pitch 2x2 4,3; pitch 3x2 4,1; pitch 3x2 0,0; lunch 2x3 4,1; mug 4,0; eraser 0,4
327, par 9: 6x5 jaws 1,2; lunch 2x3 3,0; pitch 2x2 2,3; pitch 2x3 0,0; minutes 2x3 4,2; minutes 3x2 1,1; mug 5,1; mug 1,3
328, par 15: 7x5 jaws 2,2; minutes 3x3 1,2; budget 3x2 4,3; budget 2x2 4,1; minutes 3x2 2,1; pitch 3x2 1,1; pitch 3x2 0,1; mug 0,0; mug 4,0
329, par 9: 7x5 jaws 2,2; minutes 3x2 0,2; lunch 3x2 0,0; minutes 2x2 5,0; lunch 3x2 2,2; minutes 3x2 3,2; mug 6,4; eraser 3,1
330, par 12: 7x5 jaws 1,2; budget 2x3 1,0; budget 3x3 0,2; minutes 2x3 5,1; lunch 2x2 2,0; minutes 2x2 3,3; mug 4,2; eraser 4,0
331, par 9: 7x5 jaws 4,2; pitch 2x3 5,2; lunch 3x2 3,1; pitch 2x3 0,0; pitch 2x2 3,2; mug 6,1; mug 3,0
332, par 12: 6x5 jaws 1,2; minutes 2x3 0,2; pitch 3x3 3,0; minutes 2x3 3,2; lunch 2x3 4,0; pitch 2x2 3,1; mug 2,0; eraser 2,3
333, par 12: 6x5 jaws 2,2; pitch 2x3 4,2; pitch 3x3 1,0; minutes 2x3 2,1; minutes 3x2 2,2; budget 2x3 2,2; budget 2x2 4,0; mug 0,3; eraser 0,2
334, par 9: 7x5 jaws 5,2; minutes 3x3 4,1; lunch 2x2 5,0; minutes 3x3 0,0; lunch 2x3 1,1; minutes 2x2 4,3; mug 3,2; eraser 0,3
335, par 12: 6x5 jaws 1,2; lunch 2x3 2,1; minutes 2x2 4,1; budget 2x3 4,2; budget 2x3 1,1; minutes 3x3 0,0; mug 3,0; eraser 3,4
336, par 9: 6x5 jaws 4,2; lunch 2x3 0,0; pitch 3x2 0,0; pitch 3x2 0,3; pitch 2x2 4,1; mug 5,3; eraser 3,2
337, par 12: 6x5 jaws 1,2; minutes 3x2 3,0; minutes 2x2 2,3; pitch 3x2 3,1; lunch 2x3 2,1; pitch 2x2 3,0; mug 0,4; eraser 0,0
338, par 15: 6x5 jaws 1,2; pitch 3x3 1,0; pitch 2x3 2,1; minutes 2x3 0,0; budget 3x2 3,3; budget 2x3 1,1; minutes 2x2 3,2; mug 5,0; mug 0,3
339, par 9: 7x5 jaws 5,2; lunch 2x3 4,1; minutes 3x2 1,1; lunch 2x3 1,1; minutes 3x2 4,2; minutes 3x3 0,2; mug 4,4; eraser 3,3
340, par 12: 6x5 jaws 1,2; budget 2x3 3,1; budget 3x3 0,1; lunch 3x3 1,2; minutes 2x3 1,0; minutes 2x2 3,0; mug 0,0; mug 5,1
341, par 12: 7x5 jaws 1,2; pitch 3x3 3,0; pitch 2x3 5,2; pitch 2x3 3,1; lunch 2x2 5,3; mug 2,1; eraser 2,4
342, par 15: 7x5 jaws 5,2; pitch 3x2 3,2; minutes 2x3 0,1; minutes 2x2 0,1; pitch 2x2 1,3; lunch 3x2 3,1; mug 6,2; eraser 3,4
343, par 18: 7x5 jaws 5,2; pitch 3x3 1,0; minutes 3x3 3,0; pitch 3x3 0,1; budget 2x2 1,3; minutes 2x2 2,0; budget 3x2 4,2; mug 0,0; eraser 5,4
344, par 12: 7x5 jaws 1,2; minutes 3x2 4,0; lunch 3x2 3,2; minutes 2x2 2,0; lunch 2x3 0,1; minutes 3x2 1,3; mug 2,2; mug 0,0
345, par 12: 7x5 jaws 2,2; minutes 2x3 5,1; minutes 3x3 0,2; budget 3x2 2,2; budget 2x3 3,0; lunch 3x3 1,0; mug 3,4; mug 0,1
346, par 15: 7x5 jaws 1,2; pitch 2x2 5,2; lunch 2x2 1,2; pitch 2x2 4,2; pitch 2x2 5,3; mug 3,1; mug 6,1
347, par 15: 7x5 jaws 5,2; lunch 3x3 4,2; pitch 2x3 0,2; pitch 3x2 3,1; minutes 2x2 0,3; minutes 2x3 3,2; mug 1,0; eraser 2,1
348, par 18: 7x5 jaws 1,2; minutes 3x3 1,2; budget 2x2 2,3; budget 3x2 2,2; minutes 3x2 4,0; pitch 3x2 4,3; pitch 2x2 5,0; mug 0,1; mug 0,3
349, par 9: 7x5 jaws 3,2; minutes 2x3 4,1; minutes 2x2 3,3; lunch 3x3 1,1; lunch 3x3 3,0; minutes 3x2 0,0; mug 6,1; eraser 5,4
350, par 12: 6x5 jaws 1,2; budget 3x2 2,2; lunch 3x2 2,3; minutes 2x3 0,0; minutes 3x2 3,3; budget 2x3 3,0; mug 2,1; mug 2,0
351, par 9: 6x5 jaws 3,2; pitch 2x2 2,3; pitch 2x3 0,0; lunch 3x3 2,0; pitch 2x3 0,1; mug 4,4; mug 5,2
352, par 12: 7x5 jaws 1,2; pitch 3x3 0,1; pitch 2x2 3,1; lunch 3x3 0,0; minutes 2x3 5,1; minutes 3x2 1,0; mug 2,4; mug 4,0
353, par 18: 7x5 jaws 5,2; pitch 2x3 0,2; budget 2x3 2,1; minutes 3x2 2,3; pitch 3x3 3,2; minutes 2x2 5,1; budget 2x3 0,1; mug 4,1; mug 0,0
354, par 12: 6x5 jaws 3,2; minutes 3x2 3,1; lunch 3x3 2,0; lunch 2x2 3,2; minutes 2x2 0,3; minutes 2x2 3,0; mug 5,0; mug 0,1
355, par 15: 7x5 jaws 5,2; minutes 2x3 0,2; budget 2x3 0,0; minutes 2x3 4,0; lunch 2x3 1,2; budget 3x2 0,1; mug 6,4; mug 4,4
356, par 12: 7x5 jaws 5,2; lunch 2x3 4,1; pitch 3x3 0,1; pitch 2x2 2,2; pitch 2x3 0,2; mug 3,1; eraser 2,0
357, par 9: 6x5 jaws 4,2; minutes 3x2 0,2; pitch 3x2 2,1; lunch 2x3 4,2; minutes 3x2 3,2; pitch 3x2 3,0; mug 0,1; mug 1,1
358, par 15: 6x5 jaws 2,2; pitch 2x3 2,2; budget 2x3 1,0; budget 2x2 4,2; pitch 3x2 1,2; minutes 2x3 1,2; minutes 2x3 4,0; mug 0,3; mug 5,4
359, par 12: 6x5 jaws 1,2; minutes 3x2 3,2; lunch 3x3 0,2; minutes 2x3 0,1; lunch 3x2 0,1; minutes 2x3 4,2; mug 3,4; mug 0,0
360, par 9: 7x5 jaws 4,2; minutes 2x3 2,0; budget 3x2 4,1; minutes 3x2 0,3; lunch 3x2 1,2; budget 2x3 4,2; mug 1,1; mug 5,0
361, par 9: 7x5 jaws 5,2; pitch 3x3 4,0; pitch 3x2 0,2; lunch 2x2 5,2; pitch 3x3 1,0; mug 3,3; eraser 5,4
362, par 12: 6x5 jaws 3,2; minutes 2x3 4,0; pitch 2x2 4,0; minutes 3x3 1,1; lunch 3x3 2,1; pitch 3x2 1,1; mug 0,3; eraser 0,0
363, par 18: 7x5 jaws 5,2; pitch 3x3 4,2; minutes 2x3 4,1; pitch 3x2 3,0; minutes 2x3 0,1; budget 3x2 0,1; budget 2x3 5,2; mug 3,3; eraser 0,4
364, par 9: 6x5 jaws 1,2; lunch 3x2 0,0; minutes 3x2 2,0; minutes 2x3 2,0; minutes 3x2 3,3; lunch 2x2 0,3; mug 2,3; eraser 4,2
365, par 12: 6x5 jaws 4,2; lunch 3x2 1,1; minutes 3x2 0,1; budget 2x3 4,1; budget 2x3 1,2; minutes 2x3 4,0; mug 3,3; eraser 2,0
366, par 9: 6x5 jaws 1,2; lunch 3x2 1,2; pitch 2x3 1,2; pitch 3x2 2,3; pitch 2x3 4,0; mug 0,2; mug 2,0
367, par 12: 6x5 jaws 4,2; pitch 3x3 0,2; minutes 2x3 1,0; minutes 3x2 1,0; pitch 2x3 4,1; lunch 3x2 2,1; mug 3,3; mug 4,4
368, par 15: 7x5 jaws 2,2; budget 3x3 3,0; minutes 3x3 1,1; pitch 2x2 2,2; minutes 2x3 5,0; pitch 2x3 1,1; budget 2x3 5,1; mug 1,4; mug 0,2
369, par 12: 7x5 jaws 1,2; lunch 2x3 1,2; lunch 3x3 0,1; minutes 2x2 0,1; minutes 3x2 4,0; minutes 3x2 3,0; mug 5,4; eraser 0,4
370, par 12: 7x5 jaws 1,2; minutes 2x3 3,1; lunch 2x3 3,2; budget 2x3 4,1; budget 3x3 4,0; minutes 3x2 0,1; mug 5,4; eraser 2,0
371, par 9: 7x5 jaws 4,2; pitch 3x2 4,3; lunch 2x2 3,1; pitch 3x3 3,2; pitch 2x2 0,0; mug 0,2; eraser 2,1
372, par 9: 7x5 jaws 4,2; pitch 3x3 3,1; lunch 3x2 0,2; pitch 2x3 5,2; minutes 2x3 5,1; minutes 2x3 0,2; mug 2,0; mug 4,4
373, par 15: 7x5 jaws 4,2; budget 2x3 4,1; minutes 2x3 0,1; pitch 2x3 1,1; pitch 2x2 1,1; minutes 3x2 4,2; budget 3x2 3,2; mug 5,4; eraser 6,4
374, par 12: 7x5 jaws 1,2; lunch 2x3 5,2; minutes 2x3 4,2; lunch 2x3 0,1; minutes 2x3 2,1; minutes 2x2 5,1; mug 2,4; eraser 6,0
375, par 12: 6x5 jaws 4,2; minutes 2x2 2,0; budget 2x3 4,2; budget 3x2 0,0; lunch 2x2 1,3; minutes 3x2 3,1; mug 3,4; eraser 0,3
376, par 12: 7x5 jaws 1,2; pitch 2x3 3,2; pitch 2x3 4,0; pitch 2x2 3,2; lunch 2x3 5,2; mug 6,1; eraser 2,2
377, par 15: 7x5 jaws 5,2; pitch 2x2 1,3; lunch 2x2 3,3; minutes 3x3 0,1; pitch 2x2 1,0; minutes 2x3 3,1; mug 0,4; mug 5,4
378, par 15: 6x5 jaws 1,2; budget 3x2 0,1; pitch 2x3 4,1; budget 3x2 0,2; minutes 3x2 2,0; pitch 2x3 1,1; minutes 3x3 1,2; mug 5,4; eraser 4,4
379, par 12: 7x5 jaws 5,2; minutes 2x3 0,1; minutes 3x2 2,2; minutes 3x2 1,3; lunch 3x3 4,2; lunch 2x3 1,2; mug 0,0; eraser 6,0
380, par 12: 7x5 jaws 1,2; minutes 3x2 4,0; budget 2x3 4,0; minutes 2x2 1,0; lunch 2x2 4,3; budget 2x3 0,0; mug 6,4; mug 1,3
381, par 12: 7x5 jaws 1,2; lunch 3x3 0,0; pitch 3x2 4,2; pitch 3x2 3,2; pitch 2x3 4,1; mug 6,0; mug 3,4
382, par 9: 7x5 jaws 3,2; minutes 2x2 3,0; lunch 2x2 0,2; minutes 2x3 2,0; pitch 2x3 1,2; pitch 2x2 5,0; mug 4,3; eraser 6,4
383, par 18: 7x5 jaws 5,2; budget 2x3 4,2; budget 3x2 2,0; pitch 3x2 1,1; minutes 3x3 0,1; minutes 2x3 0,0; pitch 3x2 4,1; mug 6,0; mug 3,3
384, par 12: 7x5 jaws 5,2; minutes 3x3 1,2; lunch 2x3 1,2; minutes 3x2 0,1; minutes 2x2 0,1; lunch 3x2 2,3; mug 4,2; eraser 3,1
385, par 9: 7x5 jaws 2,2; budget 2x2 4,0; lunch 3x2 4,1; minutes 2x3 2,2; budget 3x2 2,2; minutes 2x2 4,1; mug 3,1; mug 0,2
386, par 12: 7x5 jaws 1,2; pitch 2x2 5,3; lunch 2x3 0,2; pitch 2x3 2,2; pitch 2x3 4,1; mug 3,0; mug 0,0
387, par 15: 7x5 jaws 5,2; pitch 2x2 0,2; lunch 3x3 1,1; pitch 2x2 2,3; minutes 3x2 1,1; minutes 2x3 1,0; mug 6,1; mug 6,4
388, par 18: 7x5 jaws 1,2; pitch 3x2 1,1; budget 2x2 4,2; pitch 2x3 0,0; budget 3x3 0,1; minutes 3x2 4,3; minutes 2x3 5,1; mug 2,4; eraser 6,0
389, par 12: 7x5 jaws 1,2; lunch 2x2 0,2; minutes 3x3 4,2; lunch 3x3 2,1; minutes 3x2 4,2; minutes 2x3 5,2; mug 5,1; mug 4,0
390, par 12: 6x5 jaws 4,2; minutes 2x3 3,2; budget 2x3 0,0; minutes 3x3 3,1; lunch 2x2 4,1; budget 2x2 0,0; mug 2,2; mug 1,4
391, par 12: 7x5 jaws 2,2; pitch 2x3 5,0; pitch 2x3 5,1; lunch 3x2 3,3; pitch 2x3 0,0; mug 3,0; eraser 4,2
392, par 12: 7x5 jaws 1,2; minutes 2x2 5,0; pitch 3x2 3,1; pitch 2x2 1,0; minutes 2x3 0,0; lunch 2x3 4,1; mug 3,4; eraser 2,2
393, par 15: 7x5 jaws 1,2; pitch 2x3 0,0; pitch 2x2 0,2; minutes 2x3 1,1; minutes 2x3 5,2; budget 2x3 1,0; budget 2x3 3,0; mug 2,4; eraser 5,1
394, par 9: 7x5 jaws 2,2; lunch 2x3 1,2; minutes 2x2 3,0; lunch 3x3 0,0; minutes 2x2 2,2; minutes 2x3 1,0; mug 4,3; mug 6,3
395, par 9: 6x5 jaws 2,2; lunch 3x2 0,3; budget 3x3 1,1; budget 2x2 4,2; minutes 2x3 0,0; minutes 2x3 1,2; mug 3,0; mug 5,1
396, par 9: 7x5 jaws 3,2; pitch 2x2 5,0; lunch 2x2 4,3; pitch 2x3 0,1; pitch 3x2 3,0; mug 2,1; mug 3,3
397, par 12: 6x5 jaws 2,2; lunch 2x3 0,2; pitch 2x3 4,2; minutes 3x3 2,0; minutes 3x2 3,3; pitch 3x2 1,2; mug 2,4; mug 5,0
398, par 18: 7x5 jaws 1,2; minutes 3x2 4,3; minutes 3x2 1,0; pitch 2x3 3,1; pitch 2x2 1,1; budget 3x2 3,0; budget 2x2 5,3; mug 3,4; eraser 1,3
399, par 12: 7x5 jaws 5,2; minutes 2x2 5,2; minutes 2x3 1,1; lunch 2x3 4,2; minutes 2x2 3,0; lunch 3x3 4,0; mug 3,3; eraser 0,2
400, par 9: 7x5 jaws 3,2; budget 2x3 3,2; lunch 2x3 5,0; minutes 2x3 5,2; minutes 3x2 3,3; budget 2x2 1,3; mug 1,1; mug 4,1
401, par 9: 7x5 jaws 3,2; lunch 3x2 3,2; pitch 2x3 5,0; pitch 2x3 1,2; pitch 3x2 0,3; mug 4,1; mug 2,0
402, par 9: 6x5 jaws 2,2; minutes 3x2 0,0; minutes 2x2 4,2; lunch 2x3 3,0; pitch 2x2 4,1; pitch 2x3 1,0; mug 5,0; eraser 1,3
403, par 12: 6x5 jaws 1,2; budget 3x2 1,1; pitch 3x2 2,3; pitch 3x2 3,2; minutes 2x2 0,2; budget 2x2 1,2; minutes 2x3 3,0; mug 2,0; eraser 5,0
404, par 12: 6x5 jaws 2,2; minutes 3x2 0,1; lunch 3x3 1,0; minutes 2x3 2,0; lunch 2x2 1,2; minutes 3x2 2,2; mug 5,1; mug 4,4
405, par 9: 7x5 jaws 5,2; minutes 3x2 4,2; lunch 3x2 0,2; minutes 3x3 0,0; budget 3x2 3,1; budget 3x2 2,2; mug 0,4; eraser 6,1
406, par 12: 7x5 jaws 5,2; pitch 2x3 1,2; lunch 3x2 2,0; pitch 3x3 0,0; pitch 2x3 0,1; mug 3,4; mug 4,3
407, par 15: 7x5 jaws 4,2; minutes 3x3 0,1; lunch 3x2 0,3; pitch 2x3 0,2; pitch 2x3 0,1; minutes 2x3 0,0; mug 3,1; mug 3,3
408, par 15: 7x5 jaws 2,2; pitch 2x3 3,0; budget 2x3 2,0; budget 2x3 5,2; minutes 3x2 3,2; pitch 3x3 0,1; minutes 3x2 0,2; mug 4,4; mug 2,4
409, par 12: 7x5 jaws 4,2; minutes 3x2 0,3; lunch 3x3 4,0; minutes 2x3 4,1; minutes 3x3 3,0; lunch 2x3 4,0; mug 3,3; eraser 0,0
410, par 15: 7x5 jaws 1,2; budget 3x2 1,1; minutes 2x3 3,2; budget 2x2 5,3; minutes 3x2 3,0; lunch 3x3 0,2; mug 6,0; eraser 0,0
411, par 12: 7x5 jaws 5,2; lunch 2x3 2,2; pitch 2x2 5,0; pitch 2x3 0,2; pitch 2x2 1,2; mug 4,2; mug 6,3
412, par 12: 7x5 jaws 2,2; pitch 3x2 4,3; minutes 3x2 2,3; lunch 2x3 1,2; pitch 2x2 5,1; minutes 2x3 2,1; mug 6,0; mug 4,1
413, par 15: 7x5 jaws 5,2; minutes 2x3 5,1; pitch 2x3 0,0; budget 2x3 2,2; pitch 2x3 4,0; budget 2x3 4,1; minutes 2x3 3,0; mug 4,4; mug 5,4
414, par 9: 6x5 jaws 4,2; minutes 3x3 0,1; minutes 2x3 1,1; minutes 2x3 4,2; lunch 3x2 2,1; lunch 3x3 3,0; mug 3,4; mug 0,4
415, par 9: 6x5 jaws 2,2; minutes 2x3 1,0; budget 3x2 1,1; lunch 3x2 2,0; budget 2x3 4,2; minutes 2x2 4,3; mug 1,4; eraser 2,3
416, par 12: 7x5 jaws 1,2; pitch 2x2 2,3; lunch 2x3 4,2; pitch 2x3 5,2; pitch 2x3 5,0; mug 1,4; eraser 4,1
417, par 12: 6x5 jaws 1,2; pitch 2x3 4,1; lunch 3x2 1,3; minutes 2x2 3,3; pitch 2x3 0,2; minutes 3x2 3,1; mug 0,0; eraser 4,0
418, par 15: 7x5 jaws 5,2; pitch 3x3 3,2; minutes 2x3 5,2; budget 2x3 0,1; budget 2x2 5,2; pitch 3x2 3,2; minutes 3x2 1,1; mug 6,0; eraser 1,0
419, par 12: 7x5 jaws 5,2; lunch 3x2 2,2; minutes 3x2 3,3; minutes 2x3 1,1; lunch 3x2 4,3; minutes 2x2 0,3; mug 3,1; eraser 0,2
420, par 12: 6x5 jaws 4,2; budget 2x3 1,1; minutes 2x3 0,1; minutes 2x2 4,1; lunch 2x3 0,0; budget 2x3 4,2; mug 3,4; mug 3,3
421, par 12: 7x5 jaws 1,2; pitch 3x2 2,3; pitch 2x3 3,0; lunch 2x2 5,2; pitch 2x2 5,0; mug 2,2; mug 0,1
422, par 12: 7x5 jaws 1,2; minutes 3x3 3,0; pitch 3x2 4,0; minutes 3x2 0,0; lunch 3x3 0,2; pitch 2x3 0,0; mug 5,3; eraser 4,4
423, par 18: 7x5 jaws 1,2; pitch 2x2 0,2; pitch 3x2 2,1; budget 3x2 2,0; budget 3x2 4,0; minutes 2x2 5,0; minutes 2x2 1,2; mug 0,0; mug 3,3
424, par 12: 7x5 jaws 5,2; minutes 2x2 0,3; minutes 3x2 0,1; lunch 2x2 5,1; lunch 2x3 1,2; minutes 3x2 0,2; mug 3,3; eraser 5,4
425, par 15: 7x5 jaws 5,2; minutes 3x2 2,1; lunch 2x3 5,0; budget 2x2 1,2; budget 2x3 2,2; minutes 2x3 0,0; mug 5,3; mug 5,4
426, par 9: 7x5 jaws 2,2; pitch 3x2 0,0; pitch 2x3 0,1; pitch 3x3 4,2; lunch 3x3 0,2; mug 5,0; eraser 3,4
427, par 9: 6x5 jaws 2,2; minutes 3x2 0,2; pitch 3x2 2,0; pitch 2x3 0,0; lunch 2x2 2,2; minutes 2x3 1,1; mug 3,4; mug 4,4
428, par 15: 7x5 jaws 4,2; minutes 2x2 0,0; pitch 2x2 5,3; pitch 3x2 4,1; budget 2x3 3,2; minutes 2x3 4,0; budget 2x3 4,2; mug 1,2; eraser 2,0
429, par 12: 7x5 jaws 5,2; lunch 2x3 5,1; minutes 3x3 3,2; minutes 2x2 0,3; lunch 3x2 2,3; minutes 2x2 1,2; mug 6,4; mug 3,1
430, par 12: 7x5 jaws 1,2; budget 2x2 5,2; minutes 3x2 2,1; lunch 2x3 2,1; minutes 3x3 1,0; budget 2x2 5,1; mug 4,0; eraser 3,4
431, par 9: 6x5 jaws 4,2; pitch 3x2 3,0; pitch 2x3 0,2; lunch 2x3 4,1; pitch 3x2 1,2; mug 0,1; eraser 2,4
432, par 12: 7x5 jaws 4,2; lunch 3x2 4,2; pitch 3x2 1,0; pitch 3x2 0,3; minutes 2x2 4,2; minutes 3x3 2,1; mug 4,4; mug 6,1
433, par 18: 7x5 jaws 1,2; minutes 3x3 1,2; budget 2x3 5,0; budget 2x3 1,0; minutes 2x3 5,1; pitch 2x2 2,3; pitch 2x3 1,1; mug 0,1; eraser 6,4
434, par 15: 7x5 jaws 5,2; lunch 2x3 2,0; minutes 2x2 0,0; minutes 2x3 1,1; lunch 2x3 5,1; minutes 3x2 0,2; mug 1,4; mug 3,4
435, par 9: 7x5 jaws 2,2; lunch 3x2 2,1; minutes 2x3 2,0; budget 2x3 3,2; minutes 2x2 1,2; budget 3x2 4,3; mug 6,1; eraser 0,3
436, par 12: 6x5 jaws 3,2; lunch 3x3 3,0; pitch 3x2 3,1; pitch 3x2 0,3; pitch 3x2 1,1; mug 1,0; mug 5,3
437, par 12: 6x5 jaws 1,2; pitch 2x3 0,1; minutes 3x2 0,2; lunch 2x3 4,0; pitch 2x2 4,2; minutes 2x2 3,0; mug 3,4; eraser 4,4
438, par 15: 7x5 jaws 2,2; pitch 3x2 4,3; pitch 3x3 2,0; budget 2x2 4,1; minutes 2x3 5,2; budget 2x2 1,1; minutes 2x2 2,2; mug 5,0; mug 1,3
439, par 9: 7x5 jaws 4,2; lunch 3x2 0,3; minutes 2x3 0,2; minutes 2x2 2,1; lunch 3x3 4,0; minutes 2x3 5,0; mug 6,3; eraser 3,3
440, par 12: 6x5 jaws 4,2; minutes 2x3 2,2; minutes 2x3 4,2; lunch 2x2 1,3; budget 3x2 0,0; budget 2x2 0,3; mug 3,0; mug 5,0
441, par 9: 7x5 jaws 2,2; pitch 3x2 3,3; pitch 3x2 3,0; pitch 3x2 1,0; lunch 3x3 1,2; mug 0,2; eraser 4,2
442, par 15: 7x5 jaws 5,2; pitch 2x2 0,0; minutes 3x2 4,3; pitch 3x3 0,1; lunch 2x2 1,1; minutes 2x2 1,0; mug 1,4; mug 2,4
443, par 15: 7x5 jaws 4,2; pitch 2x3 3,1; budget 3x2 3,3; minutes 3x2 4,1; pitch 2x2 0,3; budget 2x2 1,0; minutes 2x3 1,1; mug 6,4; eraser 6,0
444, par 12: 7x5 jaws 2,2; lunch 2x3 2,0; minutes 2x3 0,1; minutes 2x3 1,2; minutes 3x2 4,3; lunch 3x3 0,0; mug 0,4; mug 3,4
445, par 12: 6x5 jaws 1,2; budget 3x2 0,1; budget 3x2 3,3; minutes 2x2 2,0; minutes 2x3 0,2; lunch 2x3 0,1; mug 5,1; eraser 4,2
446, par 12: 6x5 jaws 2,2; lunch 3x3 0,0; pitch 2x2 1,3; pitch 3x3 0,1; pitch 2x3 3,1; mug 5,0; mug 4,0
447, par 12: 7x5 jaws 5,2; minutes 2x3 0,0; pitch 3x2 4,1; pitch 2x3 5,1; minutes 2x3 1,0; lunch 2x2 4,2; mug 3,0; mug 2,4
448, par 18: 7x5 jaws 2,2; pitch 2x3 4,2; budget 3x2 3,1; budget 2x2 0,0; pitch 2x3 5,1; minutes 2x2 4,0; minutes 2x3 5,2; mug 1,2; mug 3,0
449, par 9: 7x5 jaws 2,2; minutes 3x2 4,1; minutes 3x2 2,3; lunch 3x3 0,2; lunch 2x2 5,1; minutes 2x3 0,0; mug 6,4; eraser 6,0
450, par 9: 7x5 jaws 2,2; minutes 2x3 5,0; budget 3x3 1,0; budget 2x3 2,1; lunch 3x3 0,1; minutes 2x2 2,3; mug 5,3; eraser 1,4
451, par 12: 7x5 jaws 1,2; pitch 2x2 0,0; pitch 3x2 4,1; pitch 2x3 5,0; lunch 3x2 1,3; mug 4,3; mug 3,2
452, par 12: 7x5 jaws 1,2; minutes 3x3 4,0; lunch 3x2 1,2; minutes 3x2 2,1; pitch 2x3 4,1; pitch 2x3 0,1; mug 3,4; eraser 5,4
453, par 15: 6x5 jaws 4,2; minutes 3x3 2,2; budget 3x3 1,2; minutes 2x3 0,0; budget 2x3 4,1; pitch 2x2 0,1; pitch 3x2 3,0; mug 2,1; eraser 0,4
454, par 12: 6x5 jaws 1,2; lunch 2x3 0,1; lunch 3x2 0,2; minutes 2x2 4,2; minutes 2x3 3,0; minutes 2x3 3,2; mug 5,1; mug 2,1
455, par 12: 7x5 jaws 2,2; budget 2x3 5,0; budget 2x2 3,1; minutes 2x3 0,2; minutes 3x2 4,0; lunch 2x3 4,0; mug 4,4; mug 3,0
456, par 15: 7x5 jaws 1,2; lunch 2x3 0,2; pitch 3x2 3,3; pitch 3x3 4,2; pitch 2x2 0,2; mug 2,3; mug 2,2
457, par 15: 6x5 jaws 1,2; minutes 2x3 2,1; pitch 3x2 3,0; minutes 3x2 3,3; pitch 2x2 4,3; lunch 2x3 1,0; mug 0,0; mug 5,2
458, par 15: 7x5 jaws 4,2; pitch 3x2 2,0; budget 3x3 1,1; budget 2x3 2,0; pitch 3x2 0,0; minutes 2x3 0,2; minutes 2x3 5,2; mug 6,1; mug 2,4
459, par 9: 7x5 jaws 2,2; lunch 2x3 4,0; minutes 3x2 3,2; lunch 2x3 1,2; minutes 2x3 5,2; minutes 2x3 3,0; mug 0,3; eraser 6,0
460, par 9: 7x5 jaws 1,2; budget 2x3 0,1; budget 3x2 0,2; lunch 3x2 3,0; minutes 3x2 3,3; minutes 3x2 2,0; mug 2,4; mug 6,1
461, par 12: 7x5 jaws 1,2; pitch 3x2 0,2; lunch 2x3 0,2; pitch 2x3 5,2; pitch 3x2 4,0; mug 3,4; mug 2,1
462, par 12: 7x5 jaws 2,2; lunch 3x3 2,2; pitch 2x3 0,1; minutes 3x2 4,3; pitch 2x2 5,1; minutes 3x2 0,1; mug 3,1; eraser 5,0
463, par 12: 6x5 jaws 3,2; pitch 2x3 3,2; minutes 2x3 2,0; pitch 2x3 4,2; budget 2x2 0,0; minutes 2x3 1,1; budget 3x2 1,0; mug 5,1; eraser 0,4
464, par 12: 6x5 jaws 4,2; lunch 3x2 1,3; minutes 2x3 0,1; minutes 2x3 0,0; minutes 3x3 2,2; lunch 2x3 4,0; mug 3,1; mug 5,4
465, par 15: 7x5 jaws 1,2; lunch 2x3 1,1; budget 3x2 3,1; minutes 2x3 5,0; minutes 3x2 3,2; budget 2x2 5,1; mug 3,0; eraser 0,0
466, par 9: 6x5 jaws 2,2; pitch 2x3 4,1; pitch 3x2 2,3; lunch 3x3 1,1; pitch 3x2 3,0; mug 0,2; eraser 0,1
467, par 12: 7x5 jaws 1,2; pitch 2x2 5,3; pitch 2x2 0,2; minutes 3x2 1,1; lunch 3x3 4,1; minutes 2x3 3,0; mug 4,4; mug 0,4
468, par 12: 6x5 jaws 4,2; pitch 3x2 3,2; minutes 2x2 1,2; budget 3x2 1,0; pitch 3x2 2,3; budget 3x2 2,2; minutes 3x2 1,1; mug 0,3; mug 0,1
469, par 12: 7x5 jaws 2,2; minutes 2x2 4,3; minutes 2x3 5,0; lunch 2x2 1,2; lunch 2x2 2,2; minutes 3x3 4,1; mug 3,1; mug 0,0
470, par 12: 7x5 jaws 1,2; minutes 3x3 4,2; budget 2x3 5,2; minutes 2x3 0,1; budget 3x3 0,0; lunch 3x3 2,1; mug 6,1; eraser 2,4
471, par 12: 7x5 jaws 1,2; pitch 3x2 3,1; lunch 2x2 1,1; pitch 2x3 4,0; pitch 2x2 3,0; mug 2,0; eraser 0,3
472, par 15: 7x5 jaws 5,2; pitch 2x3 0,0; lunch 2x3 1,1; minutes 2x2 0,3; pitch 2x3 2,1; minutes 3x2 2,1; mug 3,4; eraser 2,0
473, par 18: 7x5 jaws 4,2; minutes 3x2 0,3; budget 2x3 5,1; budget 3x2 0,2; minutes 2x3 0,0; pitch 2x2 3,3; pitch 2x3 0,1; mug 3,1; eraser 3,0
474, par 9: 6x5 jaws 1,2; minutes 2x3 4,0; minutes 3x2 2,2; lunch 3x2 2,1; minutes 2x3 2,1; lunch 2x3 0,0; mug 5,4; mug 0,3
475, par 9: 7x5 jaws 3,2; lunch 3x2 0,0; minutes 3x3 1,0; budget 2x2 5,3; budget 2x2 3,1; minutes 2x3 5,0; mug 2,3; mug 4,3
476, par 12: 7x5 jaws 4,2; pitch 2x3 3,0; lunch 3x3 4,0; pitch 3x2 3,0; pitch 2x3 0,0; mug 3,3; eraser 2,0
477, par 12: 7x5 jaws 5,2; pitch 2x3 5,0; minutes 3x3 4,1; minutes 2x2 3,1; pitch 2x2 1,0; lunch 3x2 4,3; mug 4,0; mug 2,2
478, par 12: 6x5 jaws 1,2; minutes 3x3 3,1; pitch 2x3 0,0; budget 2x2 3,2; budget 2x2 1,0; pitch 3x2 2,3; minutes 3x2 1,1; mug 4,0; eraser 3,0
479, par 9: 7x5 jaws 5,2; minutes 2x2 1,3; minutes 3x2 4,3; lunch 3x3 0,1; lunch 3x2 4,2; minutes 2x3 4,0; mug 3,3; mug 6,0
480, par 12: 7x5 jaws 5,2; budget 3x3 1,1; lunch 3x2 2,3; minutes 3x2 0,1; budget 2x2 5,3; minutes 2x3 2,0; mug 4,0; mug 6,0
481, par 12: 7x5 jaws 5,2; pitch 3x2 0,3; pitch 3x3 3,0; lunch 2x3 5,2; pitch 2x2 5,0; mug 4,3; mug 2,2
482, par 9: 7x5 jaws 4,2; pitch 2x3 5,0; lunch 2x3 0,1; minutes 3x3 2,0; pitch 2x3 4,2; minutes 2x3 1,2; mug 0,0; eraser 3,3
483, par 15: 7x5 jaws 2,2; pitch 3x3 1,2; minutes 2x3 2,1; budget 3x2 4,3; minutes 2x3 4,1; budget 2x2 5,3; pitch 2x3 1,2; mug 1,1; eraser 6,0
484, par 9: 7x5 jaws 5,2; minutes 2x3 0,0; lunch 3x2 2,2; minutes 2x2 5,1; minutes 2x2 4,3; lunch 2x2 2,2; mug 2,4; eraser 2,1
485, par 12: 7x5 jaws 1,2; lunch 3x2 4,3; budget 3x2 4,0; budget 3x2 2,2; minutes 3x2 4,2; minutes 2x2 3,1; mug 2,4; eraser 0,0
486, par 12: 7x5 jaws 1,2; pitch 2x3 5,1; pitch 2x3 1,2; pitch 3x2 1,3; lunch 2x3 0,2; mug 2,0; eraser 4,2
487, par 12: 6x5 jaws 4,2; pitch 3x2 0,3; minutes 3x2 0,1; lunch 2x2 2,0; minutes 2x2 1,1; pitch 3x2 0,2; mug 5,2; eraser 4,3
488, par 15: 7x5 jaws 1,2; minutes 2x3 5,1; budget 2x3 3,2; pitch 3x2 0,2; pitch 3x3 1,0; minutes 3x3 3,1; budget 3x2 0,1; mug 6,0; eraser 6,4
489, par 12: 7x5 jaws 1,2; minutes 3x2 4,1; minutes 2x3 4,1; minutes 2x2 4,3; lunch 3x2 2,3; lunch 3x2 3,2; mug 1,4; mug 0,4
490, par 9: 6x5 jaws 2,2; budget 2x2 4,2; minutes 3x2 1,1; lunch 3x2 0,1; budget 2x2 0,2; minutes 2x3 1,1; mug 5,0; eraser 2,4
491, par 12: 7x5 jaws 5,2; lunch 2x3 5,0; pitch 2x3 1,0; pitch 3x2 2,1; pitch 3x2 0,2; mug 3,3; eraser 4,0
492, par 9: 7x5 jaws 2,2; lunch 2x3 3,1; pitch 2x3 2,0; minutes 2x2 3,0; pitch 2x2 4,2; minutes 2x3 1,2; mug 4,4; eraser 0,1
493, par 15: 7x5 jaws 1,2; minutes 3x2 0,0; budget 2x3 4,0; pitch 3x3 1,2; minutes 2x3 1,0; budget 2x3 0,1; pitch 3x2 4,0; mug 6,2; eraser 0,4
494, par 9: 6x5 jaws 1,2; lunch 2x2 3,3; minutes 3x2 3,0; lunch 2x3 0,0; minutes 2x2 3,2; minutes 2x3 1,0; mug 2,4; mug 0,3
495, par 15: 7x5 jaws 1,2; lunch 2x3 0,0; budget 2x3 4,1; minutes 2x2 4,2; budget 2x2 0,1; minutes 2x2 3,0; mug 1,4; mug 6,2
496, par 12: 7x5 jaws 5,2; lunch 2x3 4,2; pitch 2x3 0,2; pitch 2x2 0,1; pitch 2x2 5,0; mug 3,1; eraser 3,4
497, par 9: 6x5 jaws 4,2; minutes 3x3 0,1; pitch 2x3 2,2; pitch 3x2 2,2; minutes 2x3 4,2; lunch 2x3 3,1; mug 1,0; eraser 1,4
498, par 15: 7x5 jaws 5,2; pitch 3x3 4,2; minutes 2x3 3,1; budget 3x2 0,1; minutes 3x2 0,3; budget 3x3 3,2; pitch 2x3 3,2; mug 6,1; mug 6,0
499, par 9: 6x5 jaws 3,2; minutes 2x2 4,1; minutes 3x2 1,1; lunch 3x3 2,2; minutes 3x2 0,2; lunch 2x3 3,2; mug 5,4; eraser 0,4
500, par 12: 6x5 jaws 1,2; lunch 3x2 1,3; budget 2x3 1,1; minutes 2x3 0,0; minutes 3x2 3,3; budget 2x3 4,1; mug 2,0; mug 0,4
