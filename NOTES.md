# Notes

## Rules that must always hold
1. Every count, gain and z is what I'd get by going through the receipts by hand. A product that's
   on a receipt twice counts once.
2. Unless the report says that it's incomplete, it has every set within my size limit that reaches
   my minimum, and no other.
3. If the work limit stops the search, the report says so, and all that it does print is still true.
   An incomplete CSV keeps its `INCOMPLETE` line, above the headings, so that a saved file can't
   pass for a whole one. A complete one begins with the headings.
4. I'm never shown a rule that predicts no better than one of its shorter forms, or than chance.
   Every other rule from the sets that were found is shown, just if it reaches my bars against every
   one of its shorter forms. The rules shown and those set aside add up to what I'd get with no
   bars.
5. Input that can't be read is refused at the line of its first fault, and never counted in part. No
   receipt ever takes anything from a second line or a second file, so a quote has to close on the
   line where it opens. A stray quote is refused without reading the rest.
6. Padding never changes a report, from a file or a pipe, however large. Padding is the spaces and
   byte-order marks before a name or a cell's opening quote, and the spaces after a name or a
   closing quote. A space is any of Unicode's white space, except that the separator always
   separates, and CR and LF keep their meanings.
7. The search uses just the minimum, size and work limit that I asked for.
8. With `--csv`, each rule or set in the usual table has one row, in the same order and with the
   same numbers. A CSV reader gets every cell back whole, whatever the products are called.
9. Several files give just the report of one file that has all of their receipts.

## Other rules
- Names are compared exactly, so `Tea` isn't `tea`, and two ways to encode `café` are two products.
- Empty cells are ignored. A row with no products isn't a receipt, and so doesn't affect any lift.
- Bad quoting, a lone CR outside quotes and bytes that aren't UTF-8 are refused. A name with a quote
  in it has to be quoted, as in `"12"" pizza"`. Only padding may stand outside a cell's quotes, so
  even a byte-order mark after the closing one is refused.
- A second `-` is refused before any file is read. Among several files, a message calls it
  "standard input".
- A file that becomes shorter while it's being read is refused.
- A bar may have zeros before it, and is printed with two decimals and no comma, as in `1000.00`.
- Each bar that's given has a "Set aside" line, gain first, even if it counts none.
- A rule suggests one product.
- Rules are listed by their printed lift, and then by how many receipts have the whole set. `--sort`
  puts the printed gain or z before those. Sets are listed by size, and then by count. The order of
  the receipts makes no difference.
- Within a set or a rule's left side, the commonest product comes first, and ties go by name.
- Lifts, gains, z and shares are rounded half up, so a rule that barely beats chance can show a lift
  or a gain of 1.00, and a z of 0.00.
- A name is printed in quotes if it has a comma, a quote, a control character, or the word "and",
  "suggest" or "suggests". Control characters are escaped.
- Work is counted in steps at fixed prices, so a search stops at the same place on any machine. It
  pays for each size before the next, and within a size it begins with the sets of the commonest
  products.
- Reading the input and counting single products cost no work. Keeping a larger set costs 10,000
  steps for each of its products, so the default limit allows at most ten million rules.
