The shortest cycle is 3 weeks. Hard shifts are marked *.

Week of     Fri*
2027-01-04  Cat
2027-01-11  Ben
2027-01-18  Ben
2027-01-25  Cat
2027-02-01  Cat
2027-02-08  Ben
2027-02-15  Cat
2027-02-22  Ben
2027-03-01  Ben
2027-03-08  Cat
2027-03-15  Cat
2027-03-22  Ben
2027-03-29  Cat
2027-04-05  Ben
2027-04-12  Ben
2027-04-19  Cat
2027-04-26  Cat
2027-05-03  Ben
2027-05-10  Cat
2027-05-17  Ben
2027-05-24  Ben
2027-05-31  Cat
2027-06-07  Cat
2027-06-14  Ben
2027-06-21  Cat
2027-06-28  Ben
2027-07-05  Ann
2027-07-12  Ann
2027-07-19  Ann
2027-07-26  Ben
2027-08-02  Ann
2027-08-09  Ann
2027-08-16  Ben
2027-08-23  Ann
2027-08-30  Ann
2027-09-06  Ben
2027-09-13  Ann
2027-09-20  Ann
2027-09-27  Ben
2027-10-04  Cat
2027-10-11  Ann
2027-10-18  Ann
2027-10-25  Cat
2027-11-01  Ann
2027-11-08  Ann
2027-11-15  Cat
2027-11-22  Ann
2027-11-29  Ann
2027-12-06  Cat
2027-12-13  Ann
2027-12-20  Ann
2027-12-27  Cat

Changes from the cycle:

Week of     Shift  Off  On
2027-01-11  Fri*   Ann  Ben
2027-02-01  Fri*   Ann  Cat
2027-02-22  Fri*   Ann  Ben
2027-03-15  Fri*   Ann  Cat
2027-04-05  Fri*   Ann  Ben
2027-04-26  Fri*   Ann  Cat
2027-05-17  Fri*   Ann  Ben
2027-06-07  Fri*   Ann  Cat
2027-06-28  Fri*   Ann  Ben
2027-07-05  Fri*   Ben  Ann
2027-07-12  Fri*   Cat  Ann
2027-08-02  Fri*   Cat  Ann
2027-08-23  Fri*   Cat  Ann
2027-09-13  Fri*   Cat  Ann
2027-10-18  Fri*   Ben  Ann
2027-11-08  Fri*   Ben  Ann
2027-11-29  Fri*   Ben  Ann
2027-12-20  Fri*   Ben  Ann

Person  Shift  Share  Turns  Ahead  Behind  Extra
Ann     Fri*     1/3     17      0    26/3      0
Ben     Fri*     1/3     17   13/3     1/3      0
Cat     Fri*     1/3     18   14/3       0      0
