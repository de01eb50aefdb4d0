# Often Bought Together

This command reads a shop's receipts, and finds the products that are often bought together. It
prints rules such as "eggs and flour suggest sugar", with their counts and how far they beat chance.
It leaves out any rule that predicts no better than a simpler one.

## Finding the rules

Build the program, and give it a file of receipts. Each line is one receipt, with commas between its
products. `--min-count` says how many receipts a set of products has to be on to be worth reporting.
A set that reaches it is called *frequent*, and all of the receipts together are the *pile*.

    $ stet release -o out/together
    $ out/together --min-count 4 examples/bakery.csv
    Read 12 receipts with 7 products.
    Found 9 sets of up to 4 products on at least 4 receipts.
    Kept 7 rules.

    lift  together    out of   share   overall  rule
    2.40         4         4  100.0%         5  eggs and flour suggest sugar
    1.71         4         4  100.0%         7  eggs and sugar suggest flour
    1.71         4         4  100.0%         7  flour and sugar suggest eggs
    1.37         4         7   57.1%         5  eggs suggests sugar
    1.37         4         5   80.0%         7  sugar suggests eggs
    1.37         4         7   57.1%         5  flour suggests sugar
    1.37         4         5   80.0%         7  sugar suggests flour

The first rule says that sugar is on 4 **out of** the 4 receipts with eggs and flour, and on 5
**overall**. A **share** of 100% is 2.40 times the 5 in 12 that chance would give, and that's the
**lift**. A rule is kept only if its share beats chance, and beats every rule that suggests the same
product from part of its left side. Those are its *shorter forms*, and chance counts as one of them.

On a large pile, many rules are only luck. Before you act on them, read
[Telling good rules from luck and trifles](#telling-good-rules-from-luck-and-trifles).

## Options

| Option | Meaning |
|-|-|
| `-m`, `--min-count N` | The fewest receipts that a set has to be on. Required. |
| `-s`, `--max-size N` | The most products in a set, or on both sides of a rule. 4 by default. |
| `--max-work N` | The work limit, in millions of steps. 100000 by default. |
| `--separator NAME` | `comma` (the default), `semicolon`, `tab` or `space`. |
| `--sets` | Lists the frequent sets and their counts in place of the rules. It can't be used with the next three. |
| `--min-gain G` | Sets aside each rule whose gain is under G, which is from 1 to 1000, with up to two decimals. |
| `--min-z Z` | Sets aside each rule whose z is under Z, which is from 0 to 1000, with up to two decimals. |
| `--sort NAME` | Lists the rules by `lift` (the default), `gain` or `z`, highest first. Ties stay in the usual order. |
| `--csv` | Writes the table as CSV, for a spreadsheet. |

The exit code is 0 for a complete report, 2 for bad options or input, and 3 if output was lost. If
the work limit is reached, it's 1, and the report begins with `INCOMPLETE` and the size from which
sets may be missing. The counts and rules that it does print are still exact.

The work that a search needs grows with both the frequent products and the receipts. Every pair of
frequent products is paid for, even if it's ruled out without being counted, and a pair costs more
when its products are on more receipts. So the default limit never covers more than about 150,000
frequent products, and on a large pile it covers far fewer. Two million receipts of 25 products
drawn from 50,000 are cut short at `-m 100`, and finish with `--max-work 200000`. The prices don't
follow time closely, so even a quick search can be cut short. If yours is, raise `--max-work` or
`--min-count`.

## The input

The input is UTF-8 CSV with no header. Each line is a receipt, and each cell is a product. Spaces
around a cell, and byte-order marks before it, are dropped even if it's quoted.

You can name as many files as you like, and they make one pile. This example lists the frequent sets
of two days' receipts.

    $ out/together --min-count 4 --sets examples/monday.csv examples/tuesday.csv
    Read 12 receipts with 7 products.
    Found 9 sets of up to 4 products on at least 4 receipts.

    receipts  set
           7  eggs
           7  flour
           5  coffee
           5  sugar
           4  milk
           4  eggs and flour
           4  eggs and sugar
           4  flour and sugar
           4  eggs, flour and sugar

- The end of a file ends its last row, and a file that's named twice counts twice.
- Standard input is read if you name no file, or where you name `-`, which you can do once.
- If any file is missing or bad, the run is refused, for the first fault in the order given. With
  several files, the message names that file, and counts lines from its start.

**Don't join exports first,** as with `cat`. If one has no final line break, its last receipt merges
with the next one's first: `tea,milk` and `tea,jam` become one receipt, with a product `milktea`.
The program can't tell, and gives no warning. So if your files are already joined, go back to the
originals, unless you know that each ended its last line.

**A quote has to close on the line where it opens,** so a name can't have a line break, though CSV
allows one. Otherwise the input is refused with that line's number. Other control characters in
quotes are accepted, even a lone CR.

## Telling good rules from luck and trifles

A rule is kept if it beats its shorter forms by any amount, so a large pile gives many that aren't
worth acting on. With `--min-gain`, `--min-z` or `--sort`, each rule gets two more measures.
The least gain and z that you ask for are your *bars*.

    $ out/together --min-count 4 --min-gain 1.5 --min-z 2 examples/bakery.csv
    Read 12 receipts with 7 products.
    Found 9 sets of up to 4 products on at least 4 receipts.
    Kept 1 rule.
    Set aside 6 rules with a gain under 1.50.
    Set aside 0 rules with a z under 2.00.

    lift  gain     z  together    out of   share   overall  rule
    2.40  1.75  2.65         4         4  100.0%         5  eggs and flour suggest sugar

- The **gain** says whether the difference matters. It's the rule's share divided by a shorter
  form's. Sugar is on all 4 receipts with eggs and flour, and on 4 of the 7 with eggs, so knowing
  about the flour makes it 1.75 times as likely. A gain near 1 is a trifle, whatever the lift.
- The **z** says how far the difference is beyond luck. If flour had nothing to do with it, about
  2.3 of those 4 receipts would have sugar, give or take 0.65. The 4 that do are 2.65 such steps
  above that. Luck often gives a z of 1 or 2, and seldom one of 5.

If the product is on k of the n receipts with the rule's left side, and on K of a shorter form's N,
the gain is (k / n) / (K / N), and z is (kN − nK) × √(N / (n × (N − n) × K × (N − K))). A rule's
gain is its lowest against any shorter form, including chance and those that aren't shown. So is
its z, and the two may come from different forms. Bars are compared exactly, before rounding, and a
rule that's exactly at one is kept. A rule that misses both is counted under gain alone.

For a large pile, start with `--min-count 50 --min-z 5 --min-gain 2`. **The bars need that
minimum.** z is rough on small counts, so two rare products that meet on just a few receipts can get
a high one by accident, and a large pile has millions of such pairs. On a million receipts of 12
products drawn at random, every rule is luck, and those bars keep this many:

| Range of products | `-m 4` | `-m 5` | `-m 10` | `-m 20` | `-m 50` |
|-:|-:|-:|-:|-:|-:|
| 20,000 | 151,696 | 9,816 | 0 | 0 | 0 |
| 10,000 | 7,280 | 7,280 | 140 | 0 | 0 |
| 4,000 | 316 | 52 | 52 | 52 | 0 |

So 20 is often enough, but with less you may get a hundred thousand rules that mean nothing. A
larger pile can need more: ten million receipts from a range of 7,500 kept 26 with `-m 50`, and none
with `-m 100`.

These options cost no work, and don't change the sets that are found or the exit code.

## Taking the table into a spreadsheet

`--csv` writes the headings and a row for each rule, without the lines above the table.

    $ out/together --min-count 4 --csv examples/bakery.csv
    lift,together,out of,share,overall,bought,suggests
    2.40,4,4,100.0%,5,eggs and flour,sugar
    1.71,4,4,100.0%,7,eggs and sugar,flour
    1.71,4,4,100.0%,7,flour and sugar,eggs
    1.37,4,7,57.1%,5,eggs,sugar
    1.37,4,5,80.0%,7,sugar,eggs
    1.37,4,7,57.1%,5,flour,sugar
    1.37,4,5,80.0%,7,sugar,flour

With `--min-gain`, `--min-z` or `--sort`, `gain` and `z` follow `lift`. With `--sets`, the headings
are `receipts,set`. The headings are written even if there are no rows.

Each cell reads as it does in the table, including any quotes and escapes in a name. A cell that has
a comma or a double quote is put in double quotes, and its own are doubled. Cells are separated by
commas, whatever `--separator` says, and rows end with a line feed.

- **If the work limit is reached, the `INCOMPLETE` line still comes first,** above the headings, so
  that a saved file can't pass for a whole one. The exit code is then 1.
- The text is UTF-8 with no byte-order mark, so choose that encoding when you import it.
- Names aren't altered, so a spreadsheet may run one such as `=A1` as a formula, or read `007` as 7.
  If you don't trust the receipts, import the names' columns as text.

## What's proved, and what's tested

The proofs cover the middle of a run: from the receipts that the reader has kept, with each name
turned into a number, to the sets and rules that are handed to the report. Reading the input and
printing the report are only tested. The proofs say what's true if a run finishes, and not that it
will be quick or won't panic.

These things are proved, for any pile and any limits:
- **Every count is exact.** Each set that's found is found once, reaches the minimum, is within the
  size limit, and has the count that a plain pass over the receipts gives. That holds even if the
  search is cut short.
- **No frequent set is missed.** A search that calls itself complete has them all. One that's cut
  short has all that are smaller than the size at which it stopped.
- **Just the right rules are kept.** A rule from those sets is kept if and only if it beats chance
  and every other shorter form, compared exactly. Its `together` and `out of` are those of a plain
  pass, and its lift is right to the nearest hundredth.
- **Just the rules that reach your bars are left.** `--min-gain` and `--min-z` are compared exactly,
  against every shorter form. The others are counted as set aside: under gain if they miss that bar,
  and otherwise under z.
- **Each gain and z is that of a plain pass.** It's the lowest against any shorter form, rounded
  half up to a hundredth, even if the search is cut short.
- **A repeated product counts once.** No receipt that's searched has a product twice. Telling which
  cells name the same product, such as `tea` and `"tea"`, is only tested.
- **The search is given just your limits.** That's the minimum, the size and the work limit. It
  begins with all of that work to spend, and each size of set gets what the one before it left.
- **A search is incomplete just if it was refused work,** and work is refused only if too little of
  the limit is left to pay for it. The report's opening text begins with `INCOMPLETE` in just that
  case. Printing that text is only tested, and so are the prices, which decide how far a search
  gets.

src/by_hand.stet has the plain pass that the proofs compare with. The main claims are on
`search.find_sets`, `rules.find` and `sifting.sift`, and the lemmas are in src/proofs/ and
src/bits.stet.

These are checked on every run, with a panic if one is false, so that the proofs can rely on them:
- The products are ranked by their counts, and no two of a core's names become one product.
- The room that's set aside for a batch's lists, and for each anchor's receipts, is just what they
  fill.
- Each subset of a set was found too, each product that's asked for has a bit row, and each anchor's
  sets are filed in its own place.
- Indexes and arithmetic that the compiler couldn't prove safe are in range.

These are only tested:
- **Reading.** That's cutting the input into cells, giving each name its number, bringing every
  core's receipts together, and refusing bad input. It's compared with the CSV library, which
  is given each line by itself, without the padding around its quotes. Several files are compared
  with one that has all of their receipts (test/many_files.py).
- **Passing things on.** That's reading the options from the command line, their defaults,
  choosing whether to sift, and giving all that the search found to the rules and the report.
- **Reporting.** That's listing each set or kept rule once and in order, printing its names and
  numbers, working out its `share` and `overall`, naming the size from which sets may be missing,
  and the exit code. The rules' lines and order are compared with a plain version that uses no bit
  rows, on small generated piles. The sets, rules and counts are also compared on up to a million
  receipts (test/plain_pass.py), and on both sides of 65,536 frequent products
  (test/many_products.py). Whole sifted reports, with their order, widths and counts, are compared
  with ones sifted by hand, on up to twenty million receipts (test/sifting.py).
- **CSV.** That's its rows, their order and numbers, and its quoting. It's read back by Python's CSV
  reader and compared with the usual table, with odd names and incomplete searches
  (test/spreadsheet.py).
- **The suggested options.** They keep no rule of four random piles (test/advice.py).
- **The work limit.** That's its prices, and that the search pays for its work. Indexing the
  receipts, which counts the pairs of the 64 commonest products, isn't paid for. A search that's cut
  short stops at the same place on one to eight cores, from a file or a pipe, and with the receipts
  in any order, even if its anchors share rows (test/same_everywhere.py). The tests only use the
  vector instructions of the machine that they run on.
- **Time.** The next section lists the scripts that measure it.

## Time and memory

These times are for generated receipts of about 12 products each, from a range of 20,000, on four
2.1 GHz cores with AVX-512. The input is a cached file, and the report is written to a file. With
only AVX2, the first takes 1.7 s, and from a pipe it takes 2.8 s.

| Receipts | Input | `--min-count` | Sets | Rules | Time | Memory |
|-:|-:|-:|-:|-:|-:|-:|
| 5,000,000 | 902 MB | 500 | 862,217 | 2,935,932 | 1.4 s | 235 MB |
| 5,000,000, with the best sellers more even | 905 MB | 500 | 360,803 | 1,019,763 | 1.5 s | 262 MB |
| 1,000,000 | 180 MB | 200 | 303,300 | 995,746 | 0.4 s | 86 MB |

Other kinds of pile take these times on the same machine.

- Even a search that reaches the default work limit usually takes under half a minute. 300 receipts
  of 20,000 products each, from a range of 100,000, reach it in 16 s with `-m 40`.
- Two million products that are sold in pairs take about 3 s, with `--max-work 100000000`.
- Many files take about as long as one that has all of their receipts, and CSV takes about as long
  as the usual table.
- With 4.4 million rules of up to 4 products, the suggested bars add well under a second. Showing
  them all with `--sort z` adds about a second, and doubles the memory.
- Long rules have far more forms, and 5 million of up to 19 products take 3 to 14 s to sift, with
  any bars or order. **The work limit doesn't cover sifting,** and each product beyond 19 can triple
  the time.

The input's text isn't kept, but the receipts have to fit in memory as numbers, beside the bit rows
that each core is counting. A line of the input is held whole. Receipts and products are numbered in
32 bits, so more than four billion of either would stop the program with a panic.

These scripts hold the program to its times. All but the last measure processor time.

| What's timed | Its limit | Script |
|-|-|-|
| 365 files | Twice the time for one file | test/many_files.py |
| Over two million rows of CSV | Twice the time for the table | test/spreadsheet.py |
| Sixteen cores, on four small piles | Three times one core's time | test/more_cores.py |
| Catalogues of four shapes, with up to two million products | Twenty times the time for an eighth of each | test/wide_catalogue.py |
| Sifting two million rules of up to 18 products | 40 s, though it usually takes 7 | test/sifting.py |
| Sifting five million of up to 19, on four kits where few forms can be skipped | 56 s, or more on a slow machine, though it usually takes 20 | test/long_rules.py |
| The default work limit, on very long receipts | Half a minute on four idle cores | slow/long_receipts.py, which is run by hand |

## How it works

1. All cores read pieces of the input, and turn names into numbers (src/input.stet, src/stream.stet
   and src/sized_files.stet). Products are then ranked from the commonest.
2. A set is counted under its rarest product, its *anchor*. Each product that may be frequent with
   the anchor gets a row, with one bit for each of the anchor's receipts (src/index.stet,
   src/sieve.stet and src/partners.stet). If receipts are very long, several anchors share their
   rows (src/crowd.stet).
3. A SIMD kernel intersects four rows with four others, and counts all sixteen pairs
   (src/tile.stet).
4. Frequent sets that differ only in their last product are paired in the same way, under a mask of
   the products that they share, to find the next size (src/search.stet). That's done ahead of its
   turn while an anchor's rows are at hand. It has an allowance of its own, as large as the work
   limit, and doesn't change where a search stops.
5. The rules are judged, sorted and worded in pieces, while earlier pieces are written
   (src/rules.stet, src/ranking.stet, src/report.stet and src/page.stet).
6. If they're to be sifted, each is measured before it's sorted (src/sifting.stet). Its z is found
   by a walk through its shorter forms, which skips those that can't lower it (src/measures.stet).
   If that skips too few, the counts of all of the set's subsets are laid out in one list, and
   vectors screen every form (src/census.stet and src/screen.stet).

## Working on it

`stet test` runs the tests in src/, and `stet prove` proves the claims. With `--scripts`, the tests
include the scripts in test/, which try the built program on large piles and run this page's
examples. NOTES.md has the rules that a change has to keep.
