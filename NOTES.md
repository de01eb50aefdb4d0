# Notes

## Open questions
- **Is chance a "shorter form"?** Taken as yes, since it's the rule with nothing on its left. So a
  rule is dropped if its product is no likelier with the others than on any receipt, and products
  that repel each other aren't reported.
- **How much better is "better"?** Any amount, compared exactly. There's no test of significance, so
  on a large pile some rules owe their place to luck.
- **May a rule suggest several products?** No, as in the spec's example. Each suggests one.

## Rules that must always hold
1. Every count is what I'd get by going through the receipts by hand. A product that's on a receipt
   twice counts once.
2. Unless the report says that it's incomplete, it has every set within my size limit that reaches
   my minimum, and no other.
3. If the work limit stops the search, the report says so, and all that it does print is still true.
4. I'm never shown a rule that predicts no better than one of its shorter forms, or than chance.
   Every other rule from the sets that were found is shown.
5. Input that can't be read is refused, and never counted in part.
