The shortest cycle is 6 weeks. Hard shifts are marked *.

Week of     Friday night*  Saturday night*  Sunday
2027-01-04  Eve            Dev              Ann + Cat
2027-01-11  Eve            Cat              Ben + Dev

Changes from the cycle:

Week of     Shift          Off  On
2027-01-04  Friday night*  Ben  Eve
2027-01-04  Sunday         Eve  Cat

Person  Shift            Share  Turns  Ahead  Behind  Extra
Ann     Friday night*      1/3      0      0     2/3      0
Ann     Sunday             1/2      1    1/2       0      0
Ann     (all shifts)       5/6      1    1/6     2/3      0
Ben     Friday night*      1/3      0      0     2/3     -1
Ben     Saturday night*    1/6      0      0     1/3      0
Ben     Sunday             1/3      1    1/3     1/3      0
Ben     (hard shifts)      1/2      0      0       1     -1
Ben     (all shifts)       5/6      1      0     5/6     -1
Cat     Friday night*      1/6      0      0     1/3      0
Cat     Saturday night*    1/3      1    1/3     1/3      0
Cat     Sunday             1/6      1    5/6       0     +1
Cat     (hard shifts)      1/2      1      0     1/2      0
Cat     (all shifts)       2/3      2    2/3       0     +1
Dev     Saturday night*    1/3      1    2/3       0      0
Dev     Sunday             1/2      1      0     1/2      0
Dev     (all shifts)       5/6      2    1/3       0      0
Eve     Friday night*      1/6      2    5/3       0     +1
Eve     Saturday night*    1/6      0      0     1/3      0
Eve     Sunday             1/2      0      0       1     -1
Eve     (hard shifts)      1/3      2    4/3       0     +1
Eve     (all shifts)       5/6      2    1/3       0      0
