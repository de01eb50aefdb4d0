# Reviews

## 2027-01-07, at ad59bfd

I found one bug, which is about time. I saw no wrong count, rule or order, and no panic.

### Bug: sifting long rules can take minutes, on a pile of 250 KB

A kit of 19 parts is sold whole 3,000 times, and once in each way that leaves out three parts.

    $ python3 -c "
    from itertools import combinations
    parts = ['p%d' % i for i in range(19)]
    for row in [parts] * 3000 + list(combinations(parts, 16)): print(','.join(row))" > kit.csv
    $ together -m 100 -s 19 kit.csv              # 0.9 s for 4,980,698 rules
    $ together -m 100 -s 19 --min-z 5 kit.csv    # 111 s, to set aside 342 of them

**It should take seconds.** README.md says that 5 million rules "of up to 19 products take 7 to 14 s"
to sift, and that the default work limit is "usually under half a minute".

**It took 106 to 111 s** on four cores, and six minutes of processor time, in both `stet build` and a
release. The work limit didn't stop it, and it exited with 0. `--sort lift`, which keeps the usual
order, took 111 s too. With 4,000 random receipts, of which half have the whole kit and half lack any
four parts, `--min-z 5` took 40 s in place of 0.9 s. It needs a large `--max-size`: with `-s 12`, the
first pile took 15 s.

### For the owner to decide

README.md or NOTES.md names each of these, and each could hurt a user.

1. **Joining exports can merge two receipts, with no warning.** A CSV file needn't end its last line.
   If monday.csv is `tea,jam⏎tea,milk` and tuesday.csv is `tea,jam⏎tea,milk⏎`, then joining them by
   `cat`, as README.md shows, gives 3 receipts and a product `milktea`, with exit code 0. The program
   can't tell, and it takes only one FILE. The caution is in NOTES.md, but not beside that example.
   Should it take several files?
2. **`--csv` writes a name such as `=1+1` as it is,** so a spreadsheet may run it as a formula. It may
   also read `007` as 7, which would then not match a price list. The ticket asks for names unaltered.
3. **An incomplete CSV has its `INCOMPLETE` line above the headings,** so an import takes that line
   for the headings. The ticket leaves out the lines above the table. It's NOTES.md's open question.
4. **A quick search can be cut short by the default limit.** With `seq 160000 | sed p` and `-m 2`, the
   report is `INCOMPLETE` after 0.3 s. With `--max-work 200000` it's complete, also in 0.3 s.
5. **Names that look the same can be two products.** `café` with a combined accent and `café` with a
   separate one are counted apart, and printed alike. So are `tea` and `tea` with a byte-order mark
   after it.

### What I tried

- I compared reports with a separate model, with its own CSV reader and exact fractions, on 30,000
  short odd inputs, 8,000 piles of odd names and 1,000 piles of other shapes. That covered the sets,
  rules, order, gain, z, bars and refusals, in both formats, with every separator, from a file and a
  pipe, on one to seven cores.
- Large and lopsided piles: 260 million receipts, ten million different products, receipts of 100,000
  products (alone, twice and among short ones), dense piles, and a name of 20 MB. Apart from the bug,
  the slowest took 23 s. I also timed the sifting of 2,000 piles with long rules.
- The ends of each option's range, empty input, UTF-16, a link, a named pipe, a slow writer and a slow
  reader, standard input that was partly read, a file replaced or cut short during the run, a full
  disk, and the program's own output as its input.

## 2027-01-07, a second look, at 0807b68

I found one more bug, which is also about time. I saw no wrong count, rule or order, and no panic.
The code hasn't changed since the review above, so its bug and its questions are still open.

### Bug: a very wide catalogue takes minutes, even with two products on a receipt

Two million products are sold in pairs, and each pair is sold twice. That's 32 MB.

    $ seq 1000000 | sed 's/.*/a&,b&/;p' > pairs.csv
    $ together -m 2 pairs.csv                         # INCOMPLETE, no rules, "raise --max-work"
    $ together -m 2 --max-work 100000000 pairs.csv    # 199 s, for 3,000,000 sets

**It should take seconds.** A plain pass in Python counts those sets in 10 s, on one core. With each
product on a receipt of its own, the program itself takes 2.8 s.

**It took 199 s** on four cores, and 13 minutes of processor time, in a release. Twice the pile takes
about four times as long: half a million products took 15 s, and a million took 54 s. A more natural
pile, of four million receipts with one to three products from one of 400,000 families of five, took
47 s with `-m 3`. This needs about a million frequent products and a raised work limit. But the
program advises raising it, and README.md only warns of the price, "however quick it is".

### For the owner to decide

1. **Two stray quotes can swallow every receipt between them, with no warning.** With the line
   `tea,"large`, then 1,000 lines of `tea,jam`, and then `pizza 12",cola`, the report says "Read 1
   receipt with 3 products", and the exit code is 0. The long name is too rare to be printed, and
   `--csv` leaves out the totals. It's valid CSV, and Python reads it the same way, but NOTES.md's
   rule 5 says that a stray quote is refused. Should a name with a line break be refused, or warned of?
2. **README.md's suggested bars can pass far more than "a few" rules by luck.** On a million receipts
   of 12 products drawn at random from 20,000, every rule is luck. `--min-z 5 --min-gain 2` keeps
   152,698 with `-m 4`, 9,916 with `-m 5` and 516 with `-m 6`, with a z as high as 11.30. The numbers
   follow the formula, and README.md does say that z is rough on small counts. Should it suggest a
   minimum count too? With popular and rare products, `-m 20` kept 4, and `-m 50` kept none.
3. **The default limit can cut short far fewer than README.md's 150,000 frequent products.** Two
   million receipts of 25 products drawn from 50,000, with `-m 100`, are `INCOMPLETE` at pairs after
   1.2 s. With `--max-work 200000` they're complete, also in 1.2 s. This is question 4 above, at the
   size of a supermarket.

### What I tried

- About 3,000 inputs of up to some 30 MB, built from known answers, from a file and a pipe, on 1 to 70
  cores. Each had a row, or a fault, right where the reader cuts its input, with padding, CR LF, and
  quoted names that have line breaks. I compared the sets, or the line of the first fault.
- Reports of up to 460,000 rules that are full of ties and long quoted names, both complete and cut
  short. I checked each row's counts, share and names, each `--sort`, and shuffled receipts.
- The same answers without AVX-512 (under valgrind), on 256 cores, and with a small `STET_MEMORY`.
- Signals while reading and writing, non-blocking pipes, a socket that's reset, a terminal, closed
  descriptors, a limit on file size, and odd ways to write numbers and file names.
- 1.1 billion receipts with `--sort z` (13 s and 9 GB), 20 million receipt numbers as products, long
  names that differ only in the middle, and a quote left open before 2 GB (refused after 9 s, in 2 GB).
  Long receipts with kits of up to ten parts took at most 16 s.
