The shortest cycle is 3 weeks.

Week of     Sun
2027-01-04  Ben + Eve
2027-01-11  Dev + Fay
2027-01-18  Ben + Cat
2027-01-25  Ben + Eve

Changes from the cycle:

Week of     Shift  Off  On
2027-01-18  Sun    Ann  Ben

Person  Shift  Share  Turns  Ahead  Behind  Extra
Ann     Sun      1/3      0      0     4/3     -1
Ben     Sun      1/3      3    5/3       0     +1
Cat     Sun      1/3      1      0     2/3      0
Dev     Sun      1/3      1    1/3     1/3      0
Eve     Sun      1/3      2    2/3       0      0
Fay     Sun      1/3      1    1/3     1/3      0
