fr: rejected (20 points in 6 words)
  clauses responsible: 1
  clause 1: 20 points, blocks acceptance
    critical condition (check): “nur im Tresor versichert” (only) has no counterpart [id 14d60b5a5ffb]
