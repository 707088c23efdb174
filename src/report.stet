// The text that the commands print.
import ./answer { Answer }
import ./estimate { Estimate }
import ./verse

// Passes `add` a verse and its solution, followed by a blank line. Each long number has a line to
// itself, with no commas or breaks, so that it can be pasted into another program.
pub fn riddle_with_answer<E>(answer: Answer, add: fn([u8]) fails E) {
  count = answer.digits.squares.count
  add(
    """
      ~ The Parade of {count.with_commas()} Squares ~

      {verse.riddle(count)}

      Solution of {count} * y^2 + 1 = x^2. The answer has {digits(answer.digits.marchers.size)}.
      """
      + "\nPenguins marching: "
  )
  add(answer.digits.marchers)
  add("\nSide of each square (y): ")
  add(answer.digits.side)
  add("\nSide of the great square (x): ")
  add(answer.digits.great_side)
  add("\n\n")
}

// A line for each number of squares, which comes first so that a script can pass it on.
pub fn ranking(leaders: [Estimate]) -> Text {
  var text = ""
  for leader in leaders {
    text.add("{leader.squares.count} squares: about {digits(leader.digits())}\n")
  }

  text
}

fn digits(count: Int) -> Text {
  if count == 1 { "1 digit" } else { "{count.with_commas()} digits" }
}
