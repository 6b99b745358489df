The shortest cycle is 2 weeks. Hard shifts are marked *.

Week of     Fri, late*
2027-01-04  O'Neil
2027-01-11  Li, Ann

Changes from the cycle:

Week of     Shift       Off      On
2027-01-04  Fri, late*  Li, Ann  O'Neil
2027-01-11  Fri, late*  O'Neil   Li, Ann

Person   Shift         Share  Turns  Ahead  Behind  Extra
Li, Ann  Fri, late*      1/2      1      0     1/2      0
O'Neil   Fri, late*      1/2      1    1/2       0      0
Cat      (all shifts)      0      0      0       0      0
