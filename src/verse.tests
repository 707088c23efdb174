test "a riddle is three quatrains, and its only number is the number of squares" (count: Count) {
  text = riddle(count)
  expect text.split_text("\n\n").map(stanza => stanza.lines().size) == [4, 4, 4]
  expect text.contains(" {count.with_commas()} squares")
  expect text.bytes.filter(byte => byte.is_digit()) == "{count}".bytes
}

test "every combination of stanzas comes up" {
  var shapes = Set<Text>()
  for count in 1..1000 { shapes.add(riddle(count).replace("{count}", "#")) }
  expect shapes.size == parades.size * kings.size * questions.size
}
