fr: accepted (0 points in 6 words), 1 finding dismissed
  dismissed in clause 1:
    critical condition (check): “nur im Tresor versichert” (only) has no counterpart [id 14d60b5a5ffb]
    dismissal by Favre: “ne … que” means “nur”
