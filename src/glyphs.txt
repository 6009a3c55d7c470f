a 8 M8 6Q4 4 1 7Q-1 11 1 13Q4 16 8 11M8 5V14
b 8 M0 0V14M0 8Q4 3 7 6Q9 10 7 13Q4 15 0 13
c 7 M7 6Q3 4 1 7Q-1 11 1 13Q4 15 7 13
d 8 M8 6Q4 4 1 7Q-1 11 1 13Q4 16 8 11M8 0V14
e 8 M0 10Q7 10 7.5 8Q7 5 4 5Q0 5 0 10Q0 14 4 14Q6 14 8 13
f 6 M6.5 1Q2 -2 2 4V14M0 6H6
g 8 M8 6Q4 4 1 7Q-1 10 1 12.5Q4 15 8 11M8 5V15Q8 21 1 18
h 7.5 M0 0V14M0 9Q3 4 6 5Q7.5 6 7.5 9V14
i 1 M.5 5V14M.5 1v.4
ı 1 M.5 5V14
j 3 M3 5V16Q3 20 -1 18M3 1v.4
k 7 M0 0V14M6 5L0 10M2.5 8L7 14
l 2 M0 0V12Q0 14 2 14
m 12 M0 5V14M0 8Q3 4 5 5Q6 6 6 8V14M6 8Q9 4 11 5Q12 6 12 8V14
n 7.5 M0 5V14M0 9Q3 4 6 5Q7.5 6 7.5 9V14
o 8 M4 5Q0 5 0 9.5Q0 14 4 14Q8 14 8 9.5Q8 5 4 5
p 8 M0 5V19M0 8Q4 3 7 6Q9 10 7 13Q4 15 0 13
q 8 M8 6Q4 4 1 7Q-1 11 1 13Q4 16 8 11M8 5V19
r 5.5 M0 5V14M0 9Q2 4 6 5.5
s 7 M6.5 6Q2 4 .5 6.5Q0 8.5 3.5 9.5Q8 10.5 6.5 13Q4 15 0 13
t 6 M2 1V11Q2 15 6 13.5M0 5.5H6
u 7.5 M0 5V11Q0 14 3 14Q5 14 7.5 10M7.5 5V14
v 8 M0 5L4 14L8 5
w 12 M0 5L3 14L6 7L9 14L12 5
x 7 M0 5L7 14M7 5L0 14
y 8 M0 5L4 13.5M8 5L3 17Q2 19 0 19
z 7 M0 5H7L0 14H7
A 11 M0 14L5.5 0L11 14M2 9.5L9 9
B 9 M0 14V0Q8 -1 8 3.5Q8 6.5 2 7Q9 6 9 10.5Q9 15 0 14
C 10 M10 2Q5 -2 1.5 3Q-1.5 8 1.5 12Q5 16 10 12
D 10 M0 0V14Q10 15 10 7Q10 -1 0 0
E 8 M8 0H0V14H8M0 7H6.5
F 8 M8 0H0V14M0 7H6.5
G 11 M10 2Q5 -2 1.5 3Q-1.5 8 1.5 12Q4 15 8 13.5Q11 12 11 8H6
H 10 M0 0V14M10 0V14M0 7.5L10 7
I 5 M0 0H5M2.5 0V14M0 14H5
J 8 M3 0H8M7 0V10Q7 14 3.5 14Q1 14 0 11
K 9 M0 0V14M8.5 0L0 8M3 6L9 14
L 8 M0 0V14H8
M 13 M0 14L1 0L6.5 10L12 0L13 14
N 10 M0 14V0L10 14V0
O 12 M6 0Q0 0 0 7Q0 14 6 14Q12 14 12 7Q12 0 6 0
P 8.5 M0 14V0Q8.5 -1 8.5 4Q8.5 9 0 8.5
Q 12 M6 0Q0 0 0 7Q0 14 6 14Q12 14 12 7Q12 0 6 0M7 10L12 16
R 9 M0 14V0Q8.5 -1 8.5 4Q8.5 8 1 8L9 14
S 9 M8.5 1.5Q3 -1.5 .8 2Q-.5 5.5 4.5 7Q10 8.5 8.5 12Q6 16 0 12.5
T 10 M0 0H10M5 0V14
U 10 M0 0V9Q0 14 5 14Q10 14 10 9V0
V 10 M0 0L5 14L10 0
W 15 M0 0L3.5 14L7.5 3L11.5 14L15 0
X 10 M0 0L10 14M10 0L0 14
Y 10 M0 0L5 7.5L10 0M5 7.5V14
Z 9 M0 0H9L0 14H9
0 8 M4 0Q0 0 0 7Q0 14 4 14Q8 14 8 7Q8 0 4 0
1 5 M0 3L4 0V14
2 8 M0 3Q2 -1 6 .5Q9 3 6 7L0 14H8
3 8 M0 1.5Q5 -1.5 7 2Q8 6 3 6.5Q9 7 8 11Q6 16 0 13
4 9 M6.5 14V0L0 10H9
5 8 M7.5 0H1.5L.5 6.5Q8 4 8 10Q7 16 0 13
6 8 M6.5 0Q0 2 0 9Q0 14 4 14Q8 14 8 10Q8 6 4 6Q2 6 0 9
7 8 M0 0H8L3 14
8 8 M4 6.5Q.5 5.5 .5 3Q1 0 4 0Q7 0 7.5 3Q7.5 5.5 4 6.5Q0 8 0 11Q.5 14 4 14Q7.5 14 8 11Q8 8 4 6.5
9 8 M8 5Q6 8 4 8Q0 8 0 4Q0 0 4 0Q8 0 8 5Q8 12 2 14
£ 9 M8.5 2Q6 -1 3.5 1Q2 2.5 3 7Q3.5 12 0 14H9M0 7.5H6.5
$ 8 M7.5 2.5Q3 0 .8 3Q0 6 4 7Q9 8 7.5 11.5Q5 14.5 0 11.5M4 -1.5V15.5
€ 10 M10 1.5Q6 -1.5 3 3Q.5 7 3 11.5Q6 15.5 10 12.5M0 5.5H7M0 8.5H6
. 1 M.5 13.5v.4
, 1.5 M1.5 13L0 16.5
: 1 M.5 6v.4M.5 13.5v.4
; 1.5 M1.5 6v.4M1.5 13L0 16.5
! 1 M.5 0V9.5M.5 13.5v.4
? 7 M0 2Q3 -1.5 6 1Q8 4 5 6Q3 7 3 9.5M3 13.5v.4
' 1 M1 0L.5 4
’ 1 M1.5 0L0 4
" 4 M.5 0V4M3.5 0V4
- 5 M0 9H5
+ 8 M0 8H8M4 4V12
= 8 M0 6H8M0 10.5H8
/ 6 M6 -1L0 15
( 3.5 M3.5 -1Q-3 8 3.5 17
) 3.5 M0 -1Q6.5 8 0 17
& 11 M10.5 14L3 5Q1 1 4.5 0Q8 1 6 4.5L1 9Q-1 14 4 14Q8 14 10.5 7.5
