The shortest cycle is 2 weeks.

Week of     Fri
2027-01-04  Ben
2027-01-11  Ann
2027-01-18  Ann
2027-01-25  Ben

Changes from the cycle:

Week of     Shift  Off  On
2027-01-04  Fri    Ann  Ben
2027-01-11  Fri    Ben  Ann

Person  Shift  Share  Turns  Ahead  Behind  Extra
Ann     Fri      1/2      2    1/2     1/2      0
Ben     Fri      1/2      2    1/2     1/2      0
