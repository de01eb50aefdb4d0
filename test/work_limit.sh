#!/bin/sh
# Tries the default work limit from both sides.
set -eu

# One receipt of 80 products is within it.
seq -s , 80 > in
"$PROGRAM" -m 1 in > out
cmp - out << END
Read 1 receipt with 80 products.
Found 1,666,980 sets of up to 4 products on at least 1 receipt.
Kept 0 rules.
END

# One long receipt has 2^60 frequent sets. The limit has to stop that, and say so.
seq -s , 60 > in
code=0
"$PROGRAM" -m 1 -s 60 in > out 2> err || code=$?
test "$code" = 1
head -n 1 out | grep -q '^INCOMPLETE: .* Sets and rules of 5 or more products may be missing'
grep -q incomplete err
