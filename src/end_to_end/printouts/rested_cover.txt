The shortest cycle is 4 weeks. Hard shifts are marked *.

Week of     Fri*
2027-01-04  Dev
2027-01-11  Cat
2027-01-18  Ben
2027-01-25  Ann
2027-02-01  Dev
2027-02-08  Ann
2027-02-15  Ben
2027-02-22  Cat

Changes from the cycle:

Week of     Shift  Off  On
2027-01-11  Fri*   Ann  Cat
2027-01-25  Fri*   Cat  Ann

Person  Shift  Share  Turns  Ahead  Behind  Extra
Ann     Fri*     1/4      2    1/2     3/4      0
Ben     Fri*     1/4      2    1/4     1/2      0
Cat     Fri*     1/4      2    1/2     3/4      0
Dev     Fri*     1/4      2    3/4       0      0
