// Which clause numbers are the same, though they're written differently.
import unicode

// What all the ways to write a number have in common, such as "a1" for "A 1.".
pub fn plain_number(number: Str) -> Text {
  // Other claims can only compare any two numbers if this always returns.
  claim never panics
  claim terminates

  var folded = ""
  for c in number.chars {
    if unicode.category(c) is not :space_separator { folded.push_char(unicode.fold_char(c)) }
  }

  bare = folded.strip_suffix(".") else folded.trim_suffix(")")

  // "4(a)" loses its own bracket above, so "4(a)." has to lose it too.
  if bare.has('(') { bare.trim_suffix(")") } else { bare }
}

pub spec fn is_same_number(a: Str, b: Str) -> Bool { plain_number(a) == plain_number(b) }
