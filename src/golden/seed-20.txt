1 rise stay | dog 9,7 | sheep 29,3 30,3 30,7 32,7 25,8 32,11
2 quiet e | dog 10,7 | sheep 30,3 29,4 30,7 31,7 25,8 32,10
3 quiet e | dog 11,7 | sheep 29,4 30,4 30,7 31,7 25,8 32,10
4 quiet e | dog 12,7 | sheep 29,4 30,5 30,7 31,7 25,8 32,10
5 quiet e | dog 13,7 | sheep 29,5 30,5 30,7 31,7 25,8 32,10
6 quiet e | dog 14,7 | sheep 29,5 30,5 30,7 31,7 25,8 32,9
7 quiet e | dog 15,7 | sheep 29,5 30,6 30,7 31,7 25,8 32,8
8 quiet e | dog 16,7 | sheep 29,5 30,6 30,7 31,7 26,8 32,8
9 quiet e | dog 17,7 | sheep 29,5 30,6 31,7 26,8 30,8 31,8
10 quiet e | dog 18,7 | sheep 29,5 30,6 31,7 27,8 30,8 31,8
11 quiet e | dog 19,7 | sheep 29,6 30,6 31,7 27,8 30,8 31,8
12 quiet e | dog 20,7 | sheep 30,5 29,6 31,7 27,8 30,8 31,8
13 quiet e | dog 21,7 | sheep 29,6 30,6 31,7 28,8 30,8 31,8
14 quiet e | dog 22,7 | sheep 29,6 31,6 31,7 29,8 30,8 31,8
15 quiet e | dog 23,7 | sheep 29,6 31,6 31,7 30,8 31,8 29,9
16 quiet e | dog 24,7 | sheep 28,6 31,6 31,7 29,8 30,8 31,9
17 quiet e | dog 25,7 | sheep 28,6 31,6 31,7 29,8 30,8 31,9
18 fall ne | dog 26,6 | sheep 29,6 31,6 31,7 29,8 30,8 31,9
19 quiet se | dog 27,7 | sheep 30,6 31,6 31,7 30,8 29,9 31,9
20 quiet s | dog 27,8 | sheep 30,6 31,6 31,7 31,8 30,9 31,9
21 quiet e | dog 28,8 | sheep 30,5 31,6 32,7 31,8 31,9 30,10
22 quiet e | dog 29,8 | sheep 30,5 32,6 33,7 32,8 32,9 31,10
23 quiet e | dog 30,8 | sheep 30,5 33,6 32,7 33,7 33,9 32,10
24 quiet ne | dog 31,7 | sheep 30,4 33,5 32,6 33,8 34,9 32,11
25 quiet e | dog 32,7 | sheep 30,4 34,5 31,6 33,9 35,9 32,11
26 quiet e | dog 33,7 | sheep 30,4 31,5 35,5 34,9 35,10 32,11
27 quiet e | dog 34,7 | sheep 35,4 30,5 31,5 33,9 34,10 32,11
28 quiet e | dog 35,7 | sheep 35,4 31,5 30,6 32,9 33,10 32,11
29 quiet s | dog 35,8 | sheep 35,4 31,6 30,7 32,9 32,10 32,11
30 quiet sw | dog 34,9 | sheep 35,5 30,7 31,7 32,8 31,10 31,11
31 quiet stay | dog 34,9 | sheep 35,6 30,7 31,7 31,8 31,10 31,11
32 quiet ne | dog 35,8 | sheep 34,6 30,7 31,7 31,8 31,10 31,11
33 quiet n | dog 35,7 | sheep 33,6 30,7 31,7 31,8 31,9 31,10
34 quiet n | dog 35,6 | sheep 32,6 30,7 31,7 31,8 31,9 31,10
35 quiet w | dog 34,6 | sheep 30,7 31,7 32,7 31,8 31,9 31,10
36 quiet s | dog 34,7 | sheep 30,7 31,7 31,8 32,8 31,9 31,10
37 quiet s | dog 34,8 | sheep 30,7 31,7 32,7 31,8 31,9 31,10
38 quiet stay | dog 34,8 | sheep 32,6 30,7 31,7 30,8 31,9 31,10
39 quiet stay | dog 34,8 | sheep 31,6 29,7 31,7 30,8 31,9 31,10
40 quiet w | dog 33,8 | sheep 30,6 29,7 30,7 29,8 30,9 30,10
41 quiet w | dog 32,8 | sheep 29,6 30,6 29,7 29,8 29,9 29,10
42 quiet stay | dog 32,8 | sheep 29,5 29,6 29,7 29,8 28,9 29,10
43 quiet nw | dog 31,7 | sheep 28,5 28,6 28,7 28,8 28,9 29,10
44 quiet s | dog 31,8 | sheep 28,5 27,7 28,7 28,8 27,9 28,10
45 quiet w | dog 30,8 | sheep 28,5 28,6 27,7 27,9 28,9 27,10
46 quiet stay | dog 30,8 | sheep 28,5 27,6 26,7 27,8 27,9 27,10
47 quiet stay | dog 30,8 | sheep 27,5 27,6 26,7 27,8 27,9 27,10
48 quiet w | dog 29,8 | sheep 27,5 26,6 26,7 26,8 26,9 26,10
49 quiet n | dog 29,7 | sheep 26,5 26,6 26,7 25,8 26,9 26,10
50 quiet w | dog 28,7 | sheep 25,5 25,6 25,8 26,8 25,9 26,10
51 quiet s | dog 28,8 | sheep 25,5 25,6 26,7 25,8 25,9 25,10
52 quiet n | dog 28,7 | sheep 25,5 25,6 25,7 25,8 24,9 25,9
53 quiet w | dog 27,7 | sheep 24,5 24,6 24,7 24,8 24,9 25,10
54 quiet s | dog 27,8 | sheep 24,5 24,6 24,7 24,8 24,9 24,10
55 quiet w | dog 26,8 | sheep 24,5 23,6 23,7 23,8 23,9 23,10
56 quiet n | dog 26,7 | sheep 23,5 23,6 23,7 23,8 23,9 23,10
57 quiet w | dog 25,7 | sheep 22,5 22,6 22,7 22,8 22,9 23,11
58 quiet w | dog 24,7 | sheep 21,5 21,6 21,7 21,8 21,9 23,10
59 quiet e | dog 25,7 | sheep 21,5 21,6 21,7 21,8 21,9 23,10
60 quiet s | dog 25,8 | sheep 21,5 21,6 21,7 20,8 21,9 22,10
61 quiet sw | dog 24,9 | sheep 21,4 20,7 21,7 20,8 21,9 21,10
62 quiet w | dog 23,9 | sheep 21,5 20,6 20,7 20,8 21,8 20,10
63 quiet n | dog 23,8 | sheep 20,5 20,6 20,7 21,7 20,8 20,9
64 quiet n | dog 23,7 | sheep 20,5 20,6 19,8 20,8 21,8 20,9
65 quiet stay | dog 23,7 | sheep 20,5 20,6 19,8 20,8 20,9 21,9
66 quiet stay | dog 23,7 | sheep 20,5 20,6 19,8 20,8 20,9 21,10
67 quiet s | dog 23,8 | sheep 20,6 20,7 19,8 20,8 19,9 20,10
68 quiet w | dog 22,8 | sheep 19,6 19,7 20,7 19,8 19,9 19,10
69 quiet stay | dog 22,8 | sheep 19,6 20,6 19,7 19,8 19,9 18,10
70 quiet n | dog 22,7 | sheep 20,5 19,6 19,7 19,8 19,9 18,10
71 quiet stay | dog 22,7 | sheep 19,5 19,6 19,7 19,8 19,9 18,10
72 quiet w | dog 21,7 | sheep 18,5 18,6 18,7 18,8 18,9 19,10
73 quiet s | dog 21,8 | sheep 18,5 17,6 18,7 18,8 18,9 18,10
74 quiet w | dog 20,8 | sheep 17,5 18,5 17,7 18,7 17,9 17,10
75 quiet n | dog 20,7 | sheep 17,5 17,6 18,6 17,7 17,8 18,10
76 quiet stay | dog 20,7 | sheep 17,5 18,5 17,6 17,7 16,8 17,10
77 quiet stay | dog 20,7 | sheep 18,4 17,5 17,6 17,7 16,8 17,9
78 quiet n | dog 20,6 | sheep 17,4 16,5 17,6 17,7 15,8 17,9
79 quiet w | dog 19,6 | sheep 16,4 16,5 16,7 17,7 16,8 17,9
80 quiet s | dog 19,7 | sheep 16,4 16,6 17,6 16,7 16,8 16,9
81 quiet stay | dog 19,7 | sheep 16,4 17,5 16,6 16,7 16,8 16,9
82 quiet n | dog 19,6 | sheep 15,4 16,5 16,6 16,7 16,8 16,10
83 quiet w | dog 18,6 | sheep 15,4 15,5 15,7 16,7 15,8 16,9
84 quiet s | dog 18,7 | sheep 15,4 15,5 15,7 15,8 16,8 15,9
85 quiet stay | dog 18,7 | sheep 15,4 14,5 15,7 15,8 15,9 16,9
86 quiet stay | dog 18,7 | sheep 14,5 15,5 15,7 15,8 15,9 16,10
87 quiet s | dog 18,8 | sheep 13,5 15,6 15,7 14,8 15,9 15,10
88 quiet w | dog 17,8 | sheep 13,6 14,6 14,7 14,8 14,9 14,10
89 quiet w | dog 16,8 | sheep 14,5 13,6 13,7 13,8 13,9 13,10
90 quiet n | dog 16,7 | sheep 13,5 13,6 13,7 12,8 13,8 13,10
91 quiet w | dog 15,7 | sheep 12,5 12,6 12,7 12,8 13,9 13,10
92 quiet s | dog 15,8 | sheep 12,5 12,6 11,7 12,8 12,9 12,10
93 quiet w | dog 14,8 | sheep 11,5 12,5 11,6 12,7 11,9 11,10
94 quiet n | dog 14,7 | sheep 12,4 11,5 11,6 11,7 11,8 11,10
95 quiet stay | dog 14,7 | sheep 11,4 11,5 11,6 11,7 11,8 11,9
96 quiet w | dog 13,7 | sheep 11,4 11,6 10,8 10,9
97 quiet stay | dog 13,7 | sheep 11,4 10,8 10,9
98 quiet stay | dog 13,7 | sheep 11,4 10,8 10,9
99 quiet stay | dog 13,7 | sheep 11,3 10,7 10,9
100 quiet sw | dog 12,8 | sheep 11,3 9,9
101 high sw | dog 11,9 | sheep 11,4 9,8
102 quiet sw | dog 10,10 | sheep 11,4 9,7
103 quiet nw | dog 9,9 | sheep 11,4 10,7
104 quiet e | dog 10,9 | sheep 11,5 11,7
105 quiet e | dog 11,9 | sheep 11,5 11,6
106 quiet n | dog 11,8 | sheep 11,5 12,6
107 fall e | dog 12,8 | sheep 11,5 11,6
108 quiet ne | dog 13,7 | sheep 11,5
109 quiet n | dog 13,6 | sheep
