fr: accepted (0 points in 156 words)
it: returned for correction (31 points in 156 words)
  clauses responsible: 3.2, 4
  clause 3.2: 30 points, blocks acceptance
    critical amount (check): “CHF 1'000.–” (1000 CHF) became “fr. 100.–” (100 CHF)
    major amount (reviewer Rossi): “fr. 100.–” has lost a zero
  clause 4: 1 point
    minor language (reviewer Rossi): “necessario” should be plural
rm: rejected (75 points in 156 words)
  clauses responsible: 3.1, 3.2, 4, 5
  clause 3.1: 20 points, blocks acceptance
    critical condition (check): “sofern er in einem Tresor aufbewahrt wird” (if) has no counterpart [id a35093011289]
  clause 3.2: 5 points
    major reference (check): “Ziffer 3.1” (clause 3.1) became “cifra 3.2” (clause 3.2) [id f0f6fdcf4f51]
  clause 4: 20 points, blocks acceptance
    critical duration (check): “14 Tagen” (14 days) became “30 dis” (30 days) [id f439e4746cac]
  clause 5: 30 points, blocks acceptance
    critical missing clause (check): the clause is missing
