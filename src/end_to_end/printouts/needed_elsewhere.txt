The shortest cycle is 4 weeks.

Week of     Fri  Sun
2027-01-04  Cat  Ben
2027-01-11  Cat  Ben
2027-01-18  Cat  Ben
2027-01-25  Cat  Ben

Changes from the cycle:

Week of     Shift  Off  On
2027-01-04  Fri    Ben  Cat
2027-01-04  Sun    Ann  Ben
2027-01-11  Fri    Ann  Cat
2027-01-18  Sun    Ann  Ben
2027-01-25  Fri    Ann  Cat

Person  Shift         Share  Turns  Ahead  Behind  Extra
Ann     Fri             1/2      0      0       2     -2
Ann     Sun             1/2      0      0       2     -2
Ann     (all shifts)      1      0      0       4     -4
Ben     Fri             1/4      0      0       1     -1
Ben     Sun             1/2      4      2       0     +2
Ben     (all shifts)    3/4      4      1       0     +1
Cat     Fri             1/4      4      3       0     +3
