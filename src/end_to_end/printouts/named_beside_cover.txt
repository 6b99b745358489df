The shortest cycle is 3 weeks.

Week of     Sun
2027-01-04  Ann + Fay
2027-01-11  Ben + Dev
2027-01-18  Cat + Eve

Changes from the cycle:

Week of     Shift  Off        On
2027-01-04  Sun    Ben + Eve  Ann + Fay
2027-01-11  Sun    Fay        Ben
2027-01-18  Sun    Ann        Eve

Person  Shift  Share  Turns  Ahead  Behind  Extra
Ann     Sun      1/3      1    2/3       0      0
Ben     Sun      1/3      1    1/3     1/3      0
Cat     Sun      1/3      1      0     2/3      0
Dev     Sun      1/3      1    1/3     1/3      0
Eve     Sun      1/3      1      0     2/3      0
Fay     Sun      1/3      1    2/3       0      0
