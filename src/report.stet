// The text that the commands print.
import ./estimate { Estimate }
import ./limits { Limits }
import ./question { Question }
import ./squares { Count }
import ./verse

// A verse and its solution, followed by a blank line, in the four pieces that go around the answer,
// y and x. Each long number has a line to itself, with no commas or breaks, so that it can be
// pasted into another program.
pub fn frame(count: Count, question: Question, answer_digits: Int) -> [Text; 4] {
  opening = """
    ~ The Parade of {count.with_commas()} Squares ~

    {verse.riddle(count, question)}

    Solution of {count} * y^2 + 1 = x^2. The answer has {digits(answer_digits)}.
    """
  [
    "{opening}\n{label(question)}: ",
    "\nSide of each square (y): ",
    "\nSide of the great square (x): ",
    "\n\n",
  ]
}

table label(question: Question) -> Str {
  :marchers     => "Penguins marching"
  :great_square => "Penguins in the great square"
}

// A line for each number of squares, which comes first so that a script can pass it on.
pub fn ranking(leaders: [Estimate], limits: Limits) -> Text {
  var text = ""
  for leader in leaders {
    text.add("{leader.squares.count} squares: about {digits(limits.digits_of(leader))}\n")
  }

  text
}

fn digits(count: Int) -> Text {
  if count == 1 { "1 digit" } else { "{count.with_commas()} digits" }
}
