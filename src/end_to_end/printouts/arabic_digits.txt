The shortest cycle is 1 week.

Week  ١    ٢
   1  Ann  Ben

Person  Shift  Share  Turns  Ahead  Behind
Ann     ١          1      1      0       0
Ben     ٢          1      1      0       0
