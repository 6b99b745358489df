name,  Fri,  Sat
needs, 1,    2
hard,  yes,  yes
Ann,   ,     1/2
Ben,   1/4,  1/4
Cat,   1/3,  1/6
Dev,   1/12, 5/12
Eve,   1/6,  1/3
Fay,   1/6,  1/3
