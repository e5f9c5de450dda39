fr: accepted (0 points in 11 words)
it: rejected (30 points in 11 words)
  clauses responsible: 1
  clause 1: 30 points, blocks acceptance
    critical amount (check): “CHF 1'000” (1000 CHF) became “fr. 100” (100 CHF)
