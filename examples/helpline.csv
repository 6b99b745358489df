name,  Friday night, Saturday night, Sunday
needs, 1,            1,              2
hard,  yes,          yes,            no
Ann,   1/3,          ,               1/2
Ben,   1/3,          1/6,            1/3
Cat,   1/6,          1/3,            1/6
Dev,   ,             1/3,            1/2
Eve,   1/6,          1/6,            1/2
