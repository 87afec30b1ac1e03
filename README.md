# symsize

Integer expressions over bounded unknowns, with floor division and remainders that simplify using known ranges and divisibility.
