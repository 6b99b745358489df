The shortest cycle is 2 weeks.

Week of     Fri  Sun
2027-01-04  Ben  Cat
2027-01-11  Ben  Cat
2027-01-18  Ann  Ben
2027-01-25  Ann  Ben

Changes from the cycle:

Week of     Shift  Off  On
2027-01-04  Fri    Ann  Ben
2027-01-04  Sun    Ben  Cat
2027-01-25  Fri    Ben  Ann
2027-01-25  Sun    Cat  Ben

Person  Shift         Share  Turns  Ahead  Behind  Extra
Ann     Fri             1/2      2      0       1      0
Ben     Fri             1/2      2      1       0      0
Ben     Sun             1/2      2      0       1      0
Ben     (all shifts)      1      4      0       0      0
Cat     Sun             1/2      2      1       0      0
