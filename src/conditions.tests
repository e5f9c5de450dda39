import ./helpers { errors }

test "a condition may be worded in any of its forms" {
  expect errors("nur, sofern er zahlt", "uniquement s'il paie") == ""
  expect errors("Zahlt er, gilt es.", "S'il paie, cela vaut.") == ""
}

test "a lost condition is quoted to the end of its phrase" {
  expect errors("Es gilt, sofern Ziffer 3.1 erfüllt ist. Ende", "Le ch. 3.1 vaut. Fin")
    == "condition: “sofern Ziffer 3.1 erfüllt ist” (if) has no counterpart"
  expect errors("Das ist nicht gedeckt", "C'est couvert")
    == "condition: “nicht gedeckt” (not) has no counterpart"
}

test "one condition can't stand in for another, or for two" {
  expect errors("höchstens CHF 5", "au moins 5 francs")
    == "condition: “höchstens CHF 5” (at most) has no counterpart"
  expect errors("wenn A, und falls B", "si A")
    == "condition: the source has “if” 2 times, and the translation only 1"
}

test "lost conditions with no punctuation between them are quoted apart" {
  expect errors("wenn A und falls B", "toujours")
    == "condition: “wenn A und” (if) has no counterpart\ncondition: “falls B” (if) has no counterpart"
}
