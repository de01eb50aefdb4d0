# Often Bought Together

A command that mines receipts for products that are bought together. SPEC.md describes it.
