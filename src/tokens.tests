fn texts(text: Str) -> List<Text> { tokenize(text).map(token => token.text) }

expect texts("L’Assuré: CHF500.–") == ["l", "'", "assuré", ":", "chf", "500", ".", "-"]
expect texts("Selbst\u{ad}behalt 1\u{200b}0") == ["selbstbehalt", "10"]
expect texts("ASSURE\u{301} Maß") == ["assuré", "mass"]
expect texts("５０ 1½ lʼan") == ["50", "1½", "l", "'", "an"]

expect tokenize("a b\u{202f}c\td  e.").map(token => token.gap)
  == [:wide, :space, :space, :wide, :wide, :touching]

expect tokenize("a\nb \r\n c").map(token => token.gap) == [:wide, :line, :line]

test "tokens lie in order inside any text" (text: Text) {
  var end = 0
  for token in tokenize(text) {
    expect end <= token.span.start < token.span.end
    expect text.slice(token.span.start, token.span.end) is not none
    end = token.span.end
  }
}
