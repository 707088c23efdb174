import ./model

fn fits(count: Count, question: Question, numbers: [Text]) -> Bool {
  digits_fit(count, question, numbers[0], numbers[1], numbers[2])
}

test "a parade's digits fit, and don't if any one of them is wrong" {
  count = each(2, 61, 9949, 3_037_000_499 * 3_037_000_499 + 1)
  question = each(Question.all)
  (x, y) = try model.least_solution(count)
  numbers = [model.answer(count, question).decimal(), y.decimal(), x.decimal()]
  expect fits(count, question, numbers) and not fits(count + 1, question, numbers)
  for which, number in numbers {
    for at in 0..number.size {
      var wrong = copy numbers
      wrong[which] = "{number[..at]}{(number[at] - '0' + 1) % 10}{number[at + 1..]}"
      expect not fits(count, question, wrong)
    }
  }
}

test "two stretches of limbs that change places are noticed, at any length of transform" {
  for doublings in 0..12 {
    zeros = "0".repeat(6 << doublings)
    expect remainder_of("1{zeros}") != remainder_of("1")
  }
}
