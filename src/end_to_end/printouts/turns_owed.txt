The shortest cycle is 6 weeks. Hard shifts are marked *.

Week of     Friday night*  Saturday night*  Sunday
2027-01-04  Cat            Dev              Ann + Eve
2027-01-11  Eve            Ben              Ann + Dev
2027-01-18  Ann            Ben              Dev + Eve
2027-01-25  Cat            Dev              Ann + Ben
2027-02-01  Ben            Eve              Cat + Dev
2027-02-08  Ann            Cat              Ben + Eve
2027-02-15  Ben            Dev              Ann + Eve
2027-02-22  Eve            Cat              Ben + Dev

Changes from the cycle:

Week of     Shift            Off  On
2027-01-04  Friday night*    Ben  Cat
2027-01-11  Saturday night*  Cat  Ben
2027-01-11  Sunday           Ben  Ann
2027-01-18  Sunday           Cat  Dev
2027-02-01  Sunday           Ann  Cat
2027-02-08  Sunday           Dev  Ben

Person  Shift            Share  Turns  Ahead  Behind  Extra
Ann     Friday night*      1/3      2      0     2/3      0
Ann     Sunday             1/2      4      1       0      0
Ann     (all shifts)       5/6      6    2/3     2/3      0
Ben     Friday night*      1/3      2      0     4/3     -1
Ben     Saturday night*    1/6      2    3/2     1/6     +1
Ben     Sunday             1/3      3    1/3       1      0
Ben     (hard shifts)      1/2      4    1/2     1/2      0
Ben     (all shifts)       5/6      7    1/3     5/6      0
Cat     Friday night*      1/6      2    4/3       0     +1
Cat     Saturday night*    1/3      2      0     5/3     -1
Cat     Sunday             1/6      1    1/6     2/3      0
Cat     (hard shifts)      1/2      4    1/2     1/2      0
Cat     (all shifts)       2/3      5    1/3       1      0
Dev     Saturday night*    1/3      3    2/3       0      0
Dev     Sunday             1/2      4    1/2     1/2      0
Dev     (all shifts)       5/6      7    5/6       0      0
Eve     Friday night*      1/6      2    2/3     1/6      0
Eve     Saturday night*    1/6      1    1/6     2/3      0
Eve     Sunday             1/2      4    1/2     1/2      0
Eve     (hard shifts)      1/3      3    1/3     1/3      0
Eve     (all shifts)       5/6      7    1/2     1/3      0
