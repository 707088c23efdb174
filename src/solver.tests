import ./helpers { written }
import ./model
import ./squares { Squares }

fn solved(count: Int) -> (Text, Text)? {
  var room = Workspace(0)
  solution = solve(Estimate.of(try Squares.of(count)), edit room)
  (try written(solution.x).into_text(), try written(solution.y).into_text())
}

fn modeled(count: Int) -> (Text, Text)? {
  (x, y) = try model.least_solution(count)
  (x.decimal(), y.decimal())
}

test "the classic answers" {
  expect solved(2) == ("3", "2")
  expect solved(61) == ("1766319049", "226153980")
  expect solved(109) == ("158070671986249", "15140424455100")
  expect solved(991) == ("379516400906811930638014896080", "12055735790331359447442538767")
}

test "Archimedes' cattle" {
  expect solved(4_729_494)
    == (
      "109931986732829734979866232821433543901088049",
      "50549485234315033074477819735540408986340",
    )
}

test "every small number agrees with continued fractions" {
  for count in 1..=3000 { expect solved(count) == modeled(count) }
}

type Millions = Int where 1_000_000 <= it <= 3_000_000

test "larger numbers agree with continued fractions" (count: Millions) {
  expect solved(count) == modeled(count)
}

// Numbers next to a square have short cycles, so these reach the top of an Int quickly.
test "the largest numbers agree with continued fractions" {
  root = each(3_037_000_499, 3_037_000_498, 3_000_000_000)
  count = root * root + each(-4, -2, -1, 1, 2, 4, root, -root)
  expect solved(count) == modeled(count)
}
