[
  {"reviewer": "Rossi", "language": "it", "clause": "3.2", "category": "amount", "severity": "major", "quote": "fr. 100.–", "note": "has lost a zero"},
  {"reviewer": "Rossi", "language": "it", "clause": "4", "category": "language", "severity": "minor", "quote": "necessario", "note": "should be plural"}
]
