line-height 24

space..~ 11
space 6
A..Z 14
I 6
M 18
W 20
i 5
l 5
f 7
r 8
t 7
m 17
w 16
! 6
, 5
. 5
- 7
/ 7
1 7
8 12
U+00A0 6
ä 11
ö 11
ü 11
Ö 15
[end]
