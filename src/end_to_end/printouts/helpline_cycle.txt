The shortest cycle is 6 weeks. Hard shifts are marked *.

Week  Friday night*  Saturday night*  Sunday
   1  Ben            Dev              Ann + Eve
   2  Eve            Cat              Ben + Dev
   3  Ann            Ben              Cat + Eve
   4  Cat            Dev              Ann + Ben
   5  Ben            Eve              Ann + Dev
   6  Ann            Cat              Dev + Eve

Person  Shift            Share  Turns  Ahead  Behind
Ann     Friday night*      1/3      2      0     2/3
Ann     Sunday             1/2      3    1/2     1/2
Ann     (all shifts)       5/6      5    1/6     2/3
Ben     Friday night*      1/3      2    2/3     1/3
Ben     Saturday night*    1/6      1    1/2     1/3
Ben     Sunday             1/3      2    2/3     1/3
Ben     (hard shifts)      1/2      3    1/2       0
Ben     (all shifts)       5/6      5    5/6       0
Cat     Friday night*      1/6      1    1/3     1/2
Cat     Saturday night*    1/3      2    1/3     2/3
Cat     Sunday             1/6      1    1/2     1/3
Cat     (hard shifts)      1/2      3      0     1/2
Cat     (all shifts)       2/3      4    1/3     2/3
Dev     Saturday night*    1/3      2    2/3       0
Dev     Sunday             1/2      3      0       1
Dev     (all shifts)       5/6      5    1/3     1/2
Eve     Friday night*      1/6      1    2/3     1/6
Eve     Saturday night*    1/6      1    1/6     2/3
Eve     Sunday             1/2      3    1/2     1/2
Eve     (hard shifts)      1/3      2    1/3     1/3
Eve     (all shifts)       5/6      5    1/2     1/3
