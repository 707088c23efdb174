// The command line. Only this module reads or prints anything.
import cli
import cores
import io
import parallel
import ./answer { Parade }
import ./estimate { Estimate }
import ./fraction { LowBits }
import ./limits { Limits }
import ./question { Question }
import ./report
import ./screening { Screen }
import ./search { Listing, Query }
import ./squares { Count, Squares }

// Finds Pell equations with enormous smallest solutions, and tells them as penguin riddles.
type Command =
  | hunt(from: Count, to: Count, Choice)  // print the cruelest riddles in a range, with answers
  | rank(from: Count, to: Count, Choice)  // list the cruelest numbers in a range, without solving
  | solve(squares: Counts, Asking)  // print the riddle and its answer for each number of squares

data Choice {
  top: Count = 12,  // how many to print, of those that are kept
  min_digits: Count?,  // keep only the numbers whose answers have at least A digits
  max_digits: Count?,  // keep only the numbers whose answers have at most B digits
  records: Bool,  // keep only the numbers whose answers beat every smaller number's, from FROM on
  fewest_squares: Bool,  // list the numbers in rising order, in place of cruelest first
  count_king: Bool,  // ask how many stand in the great square: the marchers and their king
}

data Asking {
  count_king: Bool,  // ask how many stand in the great square: the marchers and their king
}

Command is cli.Cli
Asking is cli.Cli

Choice is cli.Cli {
  top as "-n --top", min_digits as "--min-digits A", max_digits as "--max-digits B"
}

type Counts = List<Count> where it.size > 0

type Refusal = perfect_square(Count) | no_riddle(Count, Count) | backward_range | backward_limits

fn main() -> u8 {
  run() catch e {
    return match e {
      cli.Error(mistake) => cli.report(mistake)
      Refusal(:perfect_square(count)) =>
        io.report(1, "penguins: {count} is a perfect square, so it allows no parade")
      Refusal(:no_riddle(from, to)) =>
        io.report(1, "penguins: no riddle from {from} to {to} has an answer within the limits")
      Refusal(:backward_range) => cli.report(cli.invalid("penguins", "FROM is above TO"))
      Refusal(:backward_limits) =>
        cli.report(cli.invalid("penguins", "--min-digits is above --max-digits"))
      io.Error(failure) if failure.reason is :closed => 141  // As after `| head`, it ends quietly.
      io.Error(failure) => io.report(3, "penguins: output was lost: {failure}")
    }
  }

  0
}

fn run() {
  // The help is written like any other output, so that losing it is reported in the same way.
  command = cli.read<Command>("penguins", prints_help: false) catch e {
    if e.reason is not :help { fail e }
    return io.write_stdout(e.help.map(line => "{line}\n").join(""))
  }

  match command {
    :hunt(from, to, choice) => {
      query = checked_query(from, to, choice)
      print_riddles(found_or_refused(query, search.find_numbers), query.screen.limits.question)
    }
    :rank(from, to, choice) => {
      query = checked_query(from, to, choice)
      found = found_or_refused(query, search.find_numbers_and_lengths)
      io.write_stdout(report.ranking(found, query.screen.limits))
    }
    :solve(counts, asking) => {
      chosen = counts.map(count => Squares.of(count) else fail Refusal.perfect_square(count))
      print_riddles(
        parallel.map(chosen, squares => Estimate.of(squares)),
        question_for(asking.count_king),
      )
    }
  }
}

// Refuses a command line that makes no sense, or whose range is only a perfect square.
fn checked_query(from: Count, to: Count, choice: Choice) -> Query {
  if from > to { fail Refusal.backward_range }
  screen = Screen { cores: cores.count(), limits: choice.limits() }
  if from == to and Squares.of(from) is none { fail Refusal.perfect_square(from) }

  listing = Listing { is_records_only: choice.records, is_rising: choice.fewest_squares }
  Query { first: from, last: to, wanted: choice.top, screen, listing }
}

fn found_or_refused(query: Query, find: fn(Query) -> List<Estimate>) -> List<Estimate> {
  found = find(query)
  if found.is_empty() { fail Refusal.no_riddle(query.first, query.last) }
  found
}

fn Choice.limits(self) -> Limits {
  (min_digits, max_digits) = (@min_digits else 1, @max_digits else Int.max_value())
  if min_digits > max_digits { fail Refusal.backward_limits }
  Limits { min_digits, max_digits, question: question_for(@count_king) }
}

fn question_for(count_king: Bool) -> Question {
  if count_king { :great_square } else { :marchers }
}

// Each batch of riddles is led by a job that runs their continued fractions, side by side.
type Job = fractions([Estimate]) | parade(Estimate)
type Outcome = fractions(List<LowBits>) | parade(Parade)

// One core writes an answer while the others work on the next few.
fn print_riddles(chosen: [Estimate], question: Question) {
  // From this size, an answer's buffers fill whole huge pages, which are quicker to get.
  if chosen.any(estimate => estimate.digits(question) >= 1_000_000) { cores.use_huge_pages() }

  var jobs = List<Job>()
  for batch in chosen.chunks(fraction.lane_count) {
    jobs.push(:fractions(batch))
    for estimate in batch { jobs.push(:parade(estimate)) }
  }

  _ = cores.fold(
    jobs,
    :in_order,
    List<LowBits>(),
    job => work(job, question),
    (edit waiting, take outcome) => {
      match take outcome {
        :fractions(batch) => waiting = batch
        :parade(parade) => io.write_stdout(parade.confirm(waiting.remove(0)).text)
      }
    },
  )
}

fn work(job: Job, question: Question) -> Outcome {
  match job {
    :fractions(batch) => :fractions(fraction.low_bits(batch.map(estimate => estimate.squares)))
    :parade(estimate) => :parade(Parade.find(estimate, question))
  }
}
