// The text that the commands print.
import ./estimate { Estimate }
import ./limits { Limits }
import ./question { Question }
import ./squares { Count }
import ./verse

// A verse and its solution, followed by a blank line, in the pieces that go around the answer, y
// and x. Each long number has a line to itself, with no commas or breaks, so that it can be pasted
// into another program.
pub data Frame { before_answer: Text, before_side: Text, before_great_side: Text, ending: Text }

pub fn Frame.size(self) -> Int {
  @before_answer.size + @before_side.size + @before_great_side.size + @ending.size
}

pub fn frame(count: Count, question: Question, answer_digits: Int) -> Frame {
  opening = """
    ~ The Parade of {count.with_commas()} Squares ~

    {verse.riddle(count, question)}

    Solution of {count} * y^2 + 1 = x^2. The answer has {digits(answer_digits)}.
    """
  Frame {
    before_answer: "{opening}\n{label(question)}: ",
    before_side: "\nSide of each square (y): ",
    before_great_side: "\nSide of the great square (x): ",
    ending: "\n\n",
  }
}

table label(question: Question) -> Str {
  :marchers     => "Penguins marching"
  :great_square => "Penguins in the great square"
}

// A line for each number of squares, which comes first so that a script can pass it on.
pub fn ranking(leaders: [Estimate], limits: Limits) -> Text {
  var text = ""
  for leader in leaders {
    text.add("{leader.squares.count} squares: about {digits(limits.digits_of(leader))}\n")
  }

  text
}

fn digits(count: Int) -> Text {
  if count == 1 { "1 digit" } else { "{count.with_commas()} digits" }
}
