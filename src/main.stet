// The command line. Only this module reads or prints anything.
import cli
import io
import parallel
import ./answer { Answer }
import ./report
import ./squares { Count, Squares }

// Riddles are solved this many at a time, so a long list needn't be held in memory.
const batch_size = 16

// Finds Pell equations with enormous smallest solutions, and tells them as penguin riddles.
type Command =
  | solve(squares: Counts)  // print the riddle and its answer for each number of squares

Command is cli.Cli

type Counts = List<Count> where it.size > 0

type Refusal = perfect_square(Count)

fn main() -> u8 {
  command = cli.read<Command>("penguins") catch e { return cli.report(e) }
  run(command) catch e {
    return match e {
      Refusal(:perfect_square(count)) =>
        io.report(1, "penguins: {count} is a perfect square, so it allows no parade")
      io.Error(failure) => io.report(3, "penguins: output was lost: {failure}")
    }
  }

  0
}

fn run(command: Command) {
  match command {
    :solve(counts) =>
      print_riddles(counts.map(count => Squares.of(count) else fail Refusal.perfect_square(count)))
  }
}

fn print_riddles(chosen: [Squares]) {
  for batch in chosen.chunks(batch_size) {
    for answer in parallel.map(batch, squares => Answer.find(squares)) {
      io.write_stdout(report.riddle_with_answer(answer))
    }
  }
}
