// The command line. Only this module reads or prints anything.
import cli
import io
import parallel
import ./answer { Answer }
import ./estimate { Estimate }
import ./report
import ./search
import ./squares { Count, Squares }

// Riddles are solved this many at a time, so a long list needn't be held in memory.
const batch_size = 16

// Finds Pell equations with enormous smallest solutions, and tells them as penguin riddles.
type Command =
  | hunt(from: Count, to: Count, Choice)  // print the cruelest riddles in a range, with answers
  | rank(from: Count, to: Count, Choice)  // list the cruelest numbers in a range, without solving
  | solve(squares: Counts)  // print the riddle and its answer for each number of squares

data Choice {
  top: Count = 12,  // how many of the cruelest to print
}

Command is cli.Cli
Choice is cli.Cli { top as "-n --top" }

type Counts = List<Count> where it.size > 0

type Refusal = perfect_square(Count) | backward_range

fn main() -> u8 {
  command = cli.read<Command>("penguins") catch e { return cli.report(e) }
  run(command) catch e {
    return match e {
      Refusal(:perfect_square(count)) =>
        io.report(1, "penguins: {count} is a perfect square, so it allows no parade")
      Refusal(:backward_range) => cli.report(cli.invalid("penguins", "FROM is above TO"))
      io.Error(failure) if failure.reason is :closed => 141  // As after `| head`, it ends quietly.
      io.Error(failure) => io.report(3, "penguins: output was lost: {failure}")
    }
  }

  0
}

fn run(command: Command) {
  match command {
    :hunt(from, to, choice) => print_riddles(screen(from, to, choice))
    :rank(from, to, choice) => io.write_stdout(report.ranking(screen(from, to, choice)))
    :solve(counts) => {
      chosen = counts.map(count => Squares.of(count) else fail Refusal.perfect_square(count))
      print_riddles(parallel.map(chosen, squares => Estimate.of(squares)))
    }
  }
}

fn screen(from: Count, to: Count, choice: Choice) -> List<Estimate> {
  if from > to { fail Refusal.backward_range }
  leaders = search.cruelest(from, to, choice.top)

  // No two perfect squares are neighbors, so a range without a leader is a single square.
  if leaders.is_empty() { fail Refusal.perfect_square(from) }
  leaders
}

fn print_riddles(chosen: [Estimate]) {
  for batch in chosen.chunks(batch_size) {
    for answer in parallel.map(batch, estimate => Answer.find(estimate)) {
      report.riddle_with_answer(answer, piece => io.write_stdout(piece))
    }
  }
}
