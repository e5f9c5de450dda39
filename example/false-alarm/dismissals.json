[
  {"reviewer": "Favre", "language": "fr", "clause": "1", "id": "14d60b5a5ffb", "reason": "“ne … que” means “nur”"}
]
