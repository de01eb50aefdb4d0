# Reviews

## 2027-01-07, at ad59bfd

I found one bug, which is about time. I saw no wrong count, rule or order, and no panic.

### Bug: sifting long rules can take minutes, on a pile of 250 KB

A kit of 19 parts is sold whole 3,000 times, and once in each way that leaves out three parts.

    $ python3 -c "
    from itertools import combinations
    parts = ['p%d' % i for i in range(19)]
    for row in [parts] * 3000 + list(combinations(parts, 16)): print(','.join(row))" > kit.csv
    $ together -m 100 -s 19 kit.csv              # 0.9 s for 4,980,698 rules
    $ together -m 100 -s 19 --min-z 5 kit.csv    # 111 s, to set aside 342 of them

**It should take seconds.** README.md says that 5 million rules "of up to 19 products take 7 to 14 s"
to sift, and that the default work limit is "usually under half a minute".

**It took 106 to 111 s** on four cores, and six minutes of processor time, in both `stet build` and a
release. The work limit didn't stop it, and it exited with 0. `--sort lift`, which keeps the usual
order, took 111 s too. With 4,000 random receipts, of which half have the whole kit and half lack any
four parts, `--min-z 5` took 40 s in place of 0.9 s. It needs a large `--max-size`: with `-s 12`, the
first pile took 15 s.

### For the owner to decide

README.md or NOTES.md names each of these, and each could hurt a user.

1. **Joining exports can merge two receipts, with no warning.** A CSV file needn't end its last line.
   If monday.csv is `tea,jam⏎tea,milk` and tuesday.csv is `tea,jam⏎tea,milk⏎`, then joining them by
   `cat`, as README.md shows, gives 3 receipts and a product `milktea`, with exit code 0. The program
   can't tell, and it takes only one FILE. The caution is in NOTES.md, but not beside that example.
   Should it take several files?
2. **`--csv` writes a name such as `=1+1` as it is,** so a spreadsheet may run it as a formula. It may
   also read `007` as 7, which would then not match a price list. The ticket asks for names unaltered.
3. **An incomplete CSV has its `INCOMPLETE` line above the headings,** so an import takes that line
   for the headings. The ticket leaves out the lines above the table. It's NOTES.md's open question.
4. **A quick search can be cut short by the default limit.** With `seq 160000 | sed p` and `-m 2`, the
   report is `INCOMPLETE` after 0.3 s. With `--max-work 200000` it's complete, also in 0.3 s.
5. **Names that look the same can be two products.** `café` with a combined accent and `café` with a
   separate one are counted apart, and printed alike. So are `tea` and `tea` with a byte-order mark
   after it.

### What I tried

- I compared reports with a separate model, with its own CSV reader and exact fractions, on 30,000
  short odd inputs, 8,000 piles of odd names and 1,000 piles of other shapes. That covered the sets,
  rules, order, gain, z, bars and refusals, in both formats, with every separator, from a file and a
  pipe, on one to seven cores.
- Large and lopsided piles: 260 million receipts, ten million different products, receipts of 100,000
  products (alone, twice and among short ones), dense piles, and a name of 20 MB. Apart from the bug,
  the slowest took 23 s. I also timed the sifting of 2,000 piles with long rules.
- The ends of each option's range, empty input, UTF-16, a link, a named pipe, a slow writer and a slow
  reader, standard input that was partly read, a file replaced or cut short during the run, a full
  disk, and the program's own output as its input.
