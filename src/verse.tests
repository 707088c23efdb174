test "a riddle is three quatrains, and its only number is the number of squares" (count: Count) {
  text = riddle(count, each(Question.all))
  expect text.split_text("\n\n").map(stanza => stanza.lines().size) == [4, 4, 4]
  expect text.contains(" {count.with_commas()} squares")
  expect text.bytes.filter(byte => byte.is_digit()) == "{count}".bytes
}

test "every combination of stanzas comes up" {
  var shapes = Set<Text>()
  for count in 1..1000 { shapes.add(riddle(count, :marchers).replace("{count}", "#")) }
  expect shapes.size == parades.size * kings.size * marchers_questions.size
}

test "counting the king replaces the third stanza, and no other" (count: Count) {
  plain = riddle(count, :marchers).split_text("\n\n").list()
  expect riddle(count, :great_square) == "{plain[0]}\n\n{plain[1]}\n\n{great_square_question}"
  expect marchers_questions.any(stanza => stanza == plain[2])
}
