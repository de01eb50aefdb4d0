# Notes

## Open questions
None.

## Rules that must always hold
1. Every count is what I'd get by going through the receipts by hand. A product that's on a receipt
   twice counts once.
2. Unless the report says that it's incomplete, it has every set within my size limit that reaches
   my minimum, and no other.
3. If the work limit stops the search, the report says so, and all that it does print is still true.
4. I'm never shown a rule that predicts no better than one of its shorter forms, or than chance.
   Every other rule from the sets that were found is shown, just if it reaches my bars against every
   one of its shorter forms. The rules shown and those set aside add up to what I'd get with no bars.
5. Input that can't be read is refused, and never counted in part. A stray quote is refused without
   reading the rest.
6. Padding outside a cell's quotes never changes a report, from a file or a pipe, however large.
7. The search uses just the minimum, size and work limit that I asked for.
8. Every gain and z that's printed is what I'd get from the receipts by hand.
9. With `--csv`, each rule or set in the usual table has one row, in the same order and with the same
   numbers.
10. A CSV reader gets every cell back whole, whatever the products are called.
11. No receipt ever takes anything from a second line or a second file. A quote has to close on the
    line where it opens, or the input is refused at that line.
12. Several files give just the report of one file that has all of their receipts.
13. An incomplete CSV keeps its `INCOMPLETE` line, above the headings, so that a saved file can't pass
    for a whole one. A complete one begins with the headings.

## Other rules
- Names are compared exactly, so `Tea` isn't `tea`. Spaces around a name, and byte-order marks before
  it, are dropped. A space is any of Unicode's white space, except that the separator always
  separates, and CR and LF keep their meanings.
- Spaces and byte-order marks may come before a cell's opening quote, and spaces after its closing
  one. Any other text there is refused, even a mark after the closing quote.
- A second `-` is refused before any file is read. Among several files, a message calls it
  "standard input".
- A file that becomes shorter while it's being read is refused.
- Empty cells are ignored. A row with no products isn't a receipt, and so doesn't affect any lift.
- Bad quoting, a lone CR outside quotes or bytes that aren't UTF-8 are refused, with the line of the
  first fault. A name with a quote in it has to be quoted, as in `"12"" pizza"`.
- Chance is a shorter form: the rule with nothing on its left. So a rule is dropped if its product is
  no likelier with the others than on any receipt, and products that repel each other aren't reported.
- "Better" means by any amount, compared exactly. Without `--min-z` there's no test of significance,
  so on a large pile some rules owe their place to luck.
- A rule's gain is its lowest against any shorter form, and so is its z. Bars are compared exactly,
  before rounding, so a z that would print as 2.65 can be under a bar of 2.65.
- A bar may have zeros before it, and is printed with two decimals and no comma, as in `1000.00`.
- Each bar that's given has a "Set aside" line, gain first, even if it counts none. A rule that misses
  both is counted under gain alone. A rule that doesn't beat its shorter forms is never counted.
- `--min-gain`, `--min-z` and `--sort` cost no work, and don't change the sets or the exit code.
- A rule suggests one product.
- Rules are listed by their printed lift, and then by how many receipts have the whole set. `--sort`
  puts the printed gain or z before those. Sets are listed by size, and then by count. The order of the
  receipts makes no difference.
- Within a set or a rule's left side, the commonest product comes first, and ties go by name.
- Lifts, gains, z and shares are rounded half up, so a rule that barely beats chance can show a lift
  or a gain of 1.00, and a z of 0.00.
- A name is printed in quotes if it has a comma, a quote, a control character, or the word "and",
  "suggest" or "suggests". Control characters are escaped.
- With `--csv`, a name that a spreadsheet could take for a formula or a number, such as `=A1` or `007`,
  is written like any other, with no mark before it.
- Work is counted in steps, so a search stops at the same place on any machine. It pays for each size
  before the next, and within a size it begins with the sets of the commonest products.
- The work's prices are fixed, and don't follow time closely. Every pair of frequent products is paid
  for, even if it's ruled out without being counted.
- Reading the input and counting single products cost no work. Keeping a larger set costs 10,000 steps
  for each of its products, so the default limit allows at most ten million rules.
