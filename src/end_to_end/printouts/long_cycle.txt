The shortest cycle is 521 weeks.

Week of     Sun
2027-01-04  Ben
2027-01-11  Ben

No changes from the cycle.

Person  Shift    Share  Turns  Ahead  Behind  Extra
Ann     Sun      1/521      0      0   2/521      0
Ben     Sun    520/521      2  2/521       0      0
