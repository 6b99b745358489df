The shortest cycle is 5 weeks. Hard shifts are marked *.

Week of     Fri*
2027-01-04  Ben
2027-01-11  Dev
2027-01-18  Cat
2027-01-25  Dev
2027-02-01  Eve
2027-02-08  Ben
2027-02-15  Eve
2027-02-22  Cat
2027-03-01  Dev
2027-03-08  Eve
2027-03-15  Ben
2027-03-22  Dev
2027-03-29  Cat
2027-04-05  Dev
2027-04-12  Eve
2027-04-19  Ben
2027-04-26  Eve
2027-05-03  Cat
2027-05-10  Dev
2027-05-17  Eve
2027-05-24  Cat
2027-05-31  Dev
2027-06-07  Cat
2027-06-14  Dev
2027-06-21  Eve
2027-06-28  Cat
2027-07-05  Ann
2027-07-12  Ann
2027-07-19  Ben
2027-07-26  Ann
2027-08-02  Ben
2027-08-09  Ann
2027-08-16  Ann
2027-08-23  Ben
2027-08-30  Ann
2027-09-06  Ben
2027-09-13  Ann
2027-09-20  Cat

Changes from the cycle:

Week of     Shift  Off  On
2027-01-11  Fri*   Ann  Dev
2027-02-15  Fri*   Ann  Eve
2027-03-22  Fri*   Ann  Dev
2027-04-26  Fri*   Ann  Eve
2027-05-24  Fri*   Ben  Cat
2027-05-31  Fri*   Ann  Dev
2027-06-28  Fri*   Ben  Cat
2027-07-12  Fri*   Cat  Ann
2027-07-19  Fri*   Dev  Ben
2027-07-26  Fri*   Eve  Ann
2027-08-16  Fri*   Cat  Ann
2027-08-23  Fri*   Dev  Ben
2027-08-30  Fri*   Eve  Ann

Person  Shift  Share  Turns  Ahead  Behind  Extra
Ann     Fri*     1/5      7      0    26/5     -1
Ben     Fri*     1/5      8    4/5     8/5      0
Cat     Fri*     1/5      8    9/5     2/5      0
Dev     Fri*     1/5      8   16/5     1/5     +1
Eve     Fri*     1/5      7      2     4/5      0
