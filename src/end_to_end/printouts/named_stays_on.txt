The shortest cycle is 3 weeks.

Week of     Sun
2027-01-04  Ben + Eve
2027-01-11  Ben + Fay
2027-01-18  Ben + Cat
2027-01-25  Ann + Ben

Changes from the cycle:

Week of     Shift  Off  On
2027-01-11  Sun    Dev  Ben
2027-01-18  Sun    Ann  Ben
2027-01-25  Sun    Eve  Ann

Person  Shift  Share  Turns  Ahead  Behind  Extra
Ann     Sun      1/3      1      0       1      0
Ben     Sun      1/3      4    8/3       0     +2
Cat     Sun      1/3      1      0     2/3      0
Dev     Sun      1/3      0      0     4/3     -1
Eve     Sun      1/3      1    2/3     1/3     -1
Fay     Sun      1/3      1    1/3     1/3      0
