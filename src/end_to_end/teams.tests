// The tables that several tests use.

// It has blank cells, a short row, and someone with no shares.
pub const shares = """
    name,  Night, Sunday
    needs, 1,     2
    hard,  yes,   no
    Ann,   1/2,   1/2
    Ben,   1/2
    Cat,   ,      1
    Dev,   ,      1/2
    Eve
    """

// The cycle is Ann, then Ben.
pub const halves = "name,Fri\nneeds,1\nhard,no\nAnn,1/2\nBen,1/2\n"

// The cycle is Dev, Ann, Ben and then Cat, on a hard shift.
pub const quarters = "name,Fri\nneeds,1\nhard,yes\nAnn,1/4\nBen,1/4\nCat,1/4\nDev,1/4\n"

// The cycle is Ben + Eve, then Dev + Fay, then Ann + Cat.
pub const pairs =
  "name,Sun\nneeds,2\nhard,no\nAnn,1/3\nBen,1/3\nCat,1/3\nDev,1/3\nEve,1/3\nFay,1/3\n"

// This is README.md's example.
pub const helpline = """
    name,Friday night,Saturday night,Sunday
    needs,1,1,2
    hard,yes,yes,no
    Ann,1/3,,1/2
    Ben,1/3,1/6,1/3
    Cat,1/6,1/3,1/6
    Dev,,1/3,1/2
    Eve,1/6,1/6,1/2
    """
