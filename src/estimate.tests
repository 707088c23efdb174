import ./helpers { squares_of }
import ./model

fn expect_accurate(count: Int) {
  squares = Squares.of(count) else return
  expect (Estimate.of(squares).magnitude - model.magnitude(count)).abs() < 1e-9
}

test "estimates for small numbers are right to nine places" {
  for count in 1..=2000 { expect_accurate(count) }
}

type Millions = Int where 1_000_000 <= it <= 5_000_000

test "and so are those for answers that outgrow a float" (count: Millions) {
  expect_accurate(count)
}

test "and for the largest numbers" {
  root = 3_037_000_499
  expect_accurate(root * root + each(-4, -2, -1, 1, 2, 4, root))
}

test "the number of digits" {
  expect Estimate.of(try Squares.of(2)).digits(each(Question.all)) == 1
  expect Estimate.of(try Squares.of(61)).digits(each(Question.all)) == 19
}

test "a small answer's length is right, with the king or without" {
  question = each(Question.all)
  for count in 1..=2000 {
    squares = Squares.of(count) else continue
    expect Estimate.of(squares).digits(question) == model.digits(count, question)
  }
}

test "an estimate allows the true length, wherever the king adds a digit" {
  question = each(Question.all)
  for count in model.all_nines() {
    (estimate, digits) = (Estimate.of(try Squares.of(count)), model.digits(count, question))
    expect model.digits(count, :great_square) == model.digits(count, :marchers) + 1
    expect estimate.fewest_digits(question) <= digits <= estimate.most_digits(question)
    expect digits > 12 or estimate.digits(question) == digits
  }
}

// For 61, α is about 16 after one turn and 78 after two. The fourth finds the middle.
test "a wheel says why it halted, even if it passes the cutoff on its last turn" {
  (turns, cutoff, expected) = each(
    (3, Cutoff {}, Halt.out_of_turns),
    (4, Cutoff {}, Halt.middle(Hinge { p: 6, q: 1 })),
    (1, Cutoff { alpha_digits: 1.5 }, Halt.out_of_turns),
    (2, Cutoff { alpha_digits: 1.5 }, Halt.past_cutoff),
    (4, Cutoff { alpha_digits: 1.5 }, Halt.past_cutoff),
  )
  var progress = Entry { squares: squares_of(61) }.start()
  expect progress.turn(turns, cutoff) == expected
}
