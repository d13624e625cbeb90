test,size:n,size:q,model.cpp,sqrt.cpp,quadratic.cpp,brute.py,overflow.cpp,greedy.cpp
sample-1,5,3,OK 2,OK 2,OK 1,OK 21,OK 2,OK 1
sample-2,8,6,OK 1,OK 2,OK 2,OK 23,OK 1,OK 2
single,1,1,OK 1,OK 1,OK 1,OK 20,OK 1,OK 1
random-s1,100,100,OK 2,OK 3,OK 2,OK 410,OK 2,OK 2
random-s2,100,100,OK 2,OK 2,OK 3,OK 395,OK 2,OK 1
zigzag-s,60,100,OK 2,OK 2,OK 2,OK 240,OK 2,WA 2
random-m,5000,5000,OK 9,OK 21,OK 310,TL 2000,OK 9,OK 6
zigzag-m,5000,5000,OK 8,OK 19,OK 295,TL 2000,OK 8,WA 6
heavy-m,5000,4000,OK 9,OK 20,OK 260,TL 2000,WA 9,OK 5
random-l1,2e5,2e5,OK 380,OK 1650,TL 2000,TL 2000,OK 371,OK 190
random-l2,2e5,2e5,OK 392,OK 1710,TL 2000,TL 2000,OK 385,OK 195
heavy-l,2e5,2e5,OK 401,OK 1680,TL 2000,ML 900,WA 390,OK 201
zigzag-l,2e5,2e5,OK 365,OK 1590,TL 2000,TL 2000,OK 360,WA 188
wide-l,2e5,2e5,OK 455,TL 2000,TL 2000,TL 2000,WA 449,WA 210
