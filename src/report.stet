// The text that the commands print.
import ./answer { Answer }
import ./estimate { Estimate }
import ./verse

// A verse and its solution, followed by a blank line. Each long number has a line to itself, with
// no commas or breaks, so that it can be pasted into another program.
pub fn riddle_with_answer(answer: Answer) -> Text {
  count = answer.squares.count
  """
    ~ The Parade of {count.with_commas()} Squares ~

    {verse.riddle(count)}

    Solution of {count} * y^2 + 1 = x^2. The answer has {digits(answer.marchers.size)}.
    Penguins marching: {answer.marchers}
    Side of each square (y): {answer.side}
    Side of the great square (x): {answer.great_side}


    """
}

// A line for each number of squares, which comes first so that a script can pass it on.
pub fn ranking(leaders: [Estimate]) -> Text {
  var text = ""
  for leader in leaders {
    text.add("{leader.squares.count} squares: about {digits(leader.digits())}\n")
  }

  text
}

fn digits(count: Int) -> Text {
  if count == 1 { "1 digit" } else { "{count.with_commas()} digits" }
}
