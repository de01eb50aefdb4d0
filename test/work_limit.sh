#!/bin/sh
# One long receipt has 2^60 frequent sets. The default work limit has to stop that, and say so.
set -eu

seq -s , 60 > in
code=0
"$PROGRAM" -m 1 -s 60 in > out 2> err || code=$?
test "$code" = 1
head -n 1 out | grep -q '^INCOMPLETE: .* Sets and rules of 5 or more products may be missing'
grep -q incomplete err
