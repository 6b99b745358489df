Ben, 2027-01-04, 2027-01-06
Cat, 2027-01-16, 2027-01-19
