1 rise stay
2 quiet e
3 quiet e
4 quiet e
5 quiet e
6 quiet e
7 quiet e
8 quiet e
9 quiet e
10 quiet e
11 quiet e
12 quiet e
13 quiet e
14 quiet e
15 quiet e
16 quiet e
17 quiet e
18 low ne
19 quiet se
20 quiet s
21 quiet ne
22 quiet ne
23 quiet ne
24 quiet ne
25 quiet s
26 quiet e
27 quiet s
28 quiet w
29 quiet stay
30 quiet stay
31 quiet w
32 quiet s
33 fall e
34 quiet stay
35 quiet e
36 quiet se
37 quiet se
38 quiet se
39 quiet s
40 quiet s
41 quiet w
42 quiet n
43 quiet w
44 quiet stay
45 quiet s
46 quiet w
47 quiet w
48 high w
49 quiet w
50 quiet stay
51 quiet sw
52 quiet sw
53 quiet sw
54 quiet w
55 quiet n
56 quiet e
57 rise n
58 fall stay
59 quiet stay
60 quiet nw
61 quiet ne
62 quiet ne
63 quiet ne
64 quiet ne
65 quiet e
66 quiet ne
67 quiet w
68 quiet s
69 quiet w
70 quiet stay
71 quiet n
72 quiet stay
73 quiet w
74 quiet n
75 quiet stay
76 quiet stay
77 quiet stay
78 quiet stay
79 quiet n
80 quiet w
81 quiet s
82 quiet stay
83 quiet stay
84 quiet stay
85 quiet stay
86 quiet w
87 quiet stay
88 quiet stay
89 quiet n
90 quiet n
91 quiet nw
92 quiet s
93 quiet stay
94 quiet s
95 quiet w
96 quiet stay
97 quiet stay
98 quiet e
99 quiet w
100 quiet s
101 quiet w
102 quiet stay
103 quiet n
104 quiet stay
105 quiet stay
106 quiet s
107 quiet e
108 quiet s
109 quiet w
110 quiet n
111 quiet stay
112 quiet w
113 quiet n
114 quiet stay
115 quiet s
116 quiet s
117 quiet w
118 quiet stay
119 quiet n
120 quiet n
121 quiet w
122 quiet w
123 quiet w
124 low e
125 quiet s
126 quiet w
127 quiet nw
128 quiet nw
129 quiet nw
130 quiet nw
131 quiet stay
132 quiet s
133 quiet s
134 quiet stay
135 quiet e
136 quiet stay
137 quiet stay
138 quiet s
139 quiet stay
140 quiet w
141 quiet s
142 rise e
143 high sw
144 quiet s
145 quiet s
146 quiet s
147 quiet s
148 quiet s
149 quiet se
150 quiet s
151 quiet s
152 quiet sw
153 quiet s
154 quiet stay
155 quiet stay
156 quiet stay
157 quiet w
158 quiet stay
159 quiet n
160 quiet stay
161 quiet n
162 quiet se
163 quiet ne
164 quiet stay
165 quiet stay
166 quiet stay
167 quiet n
168 quiet stay
169 quiet stay
170 quiet stay
171 quiet stay
172 quiet stay
173 quiet n
174 quiet stay
175 quiet e
176 quiet n
177 quiet w
178 fall e
179 quiet ne
180 quiet ne
181 quiet ne
182 quiet ne
183 quiet nw
184 quiet sw
185 quiet sw
186 quiet s
187 quiet stay
188 quiet w
189 quiet n
190 quiet w
191 quiet s
192 quiet stay
193 quiet stay
194 quiet s
195 quiet w
196 quiet n
197 quiet stay
198 quiet n
199 quiet stay
200 quiet nw
201 quiet s
202 quiet s
203 quiet w
204 high stay
205 quiet sw
206 quiet sw
207 quiet sw
208 quiet w
209 quiet n
210 quiet stay
211 quiet w
212 quiet n
213 quiet e
214 quiet stay
215 quiet e
216 quiet n
217 quiet w
218 quiet w
219 quiet n
220 quiet stay
221 quiet stay
222 quiet stay
223 quiet stay
224 quiet stay
225 quiet stay
226 quiet nw
227 rise stay
228 quiet nw
229 quiet n
230 quiet e
231 quiet se
232 quiet e
233 quiet s
234 quiet n
235 quiet e
236 quiet n
237 quiet s
238 quiet e
239 quiet e
240 quiet n
241 quiet s
242 quiet s
243 quiet n
244 quiet e
245 quiet n
246 quiet s
247 quiet e
248 quiet e
249 quiet e
250 quiet s
251 quiet n
252 quiet s
253 quiet n
254 quiet e
255 quiet s
256 quiet e
257 quiet n
258 quiet e
259 quiet e
260 quiet n
261 quiet s
262 quiet s
263 quiet s
264 quiet s
265 quiet n
266 quiet s
267 quiet s
268 quiet e
269 quiet e
270 quiet n
271 quiet n
272 quiet s
273 quiet n
274 quiet n
275 quiet n
276 quiet e
277 quiet s
278 quiet n
279 quiet s
280 quiet e
281 quiet s
282 quiet n
283 quiet s
284 quiet e
285 quiet e
286 quiet e
287 quiet s
288 quiet s
289 quiet s
290 quiet s
291 quiet s
292 quiet e
293 quiet e
294 quiet n
295 quiet s
296 quiet e
297 quiet n
298 quiet n
299 quiet e
300 quiet e
