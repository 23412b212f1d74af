test "any line is a question if it ends in ?, before spaces, ! and quotation marks" (line: Text) {
  for tail in ["", " \t\r", "\u{a0}", "!!", "\"", "'", "”", "’", " »", "!\" !"] {
    expect is_question("{line}?{tail}")
  }

  for tail in [".", ")", " no", " (far)"] { expect not is_question("{line}?{tail}") }
}

test "a question loses its mark, and nothing that belongs to the words" {
  words = each("Mars", "D.C.", "Dwayne \"The Rock\"", "'Yahoo!'", "who? me", "❤\u{fe0f}")
  expect without_question_mark(words + each("", "?", "?!", "?? ", "?\u{200b}")) == words
  expect without_question_mark("Dwayne \"The Rock?\"") == "Dwayne \"The Rock\""
}

test "nothing is a question without its mark" (line: Text) {
  expect not is_question(without_question_mark(line + each("", "?", "?'?")))
}
