// These tests run the real main on a simulated machine.
import server/scenarios { CommandResult, run_command, start_command }
import ./model
import ./verse

fn with_tool(scene: fn()) { scenarios.run(main, autostart: false, scene) }

// Returns the rest of each line that starts with the label.
fn values(output: Str, label: Str) -> List<Text> {
  output.lines().filter_map(line => line.strip_prefix(label)).map(value => "{value}")
}

test "solve prints a verse and its solution" with scenarios {
  with_tool(() => {
    expected = """
      ~ The Parade of 61 Squares ~

      {verse.riddle(61, :marchers)}

      Solution of 61 * y^2 + 1 = x^2. The answer has 19 digits.
      Penguins marching: 3119882982860264400
      Side of each square (y): 226153980
      Side of the great square (x): 1766319049


      """
    expect run_command("solve 61") == CommandResult { stdout: expected }
  })
}

test "--count-king asks for the whole great square" with scenarios {
  with_tool(() => {
    expected = """
      ~ The Parade of 61 Squares ~

      Hush now, little chick, and I'll tell of the floe
      Where penguins once went on parade in the snow,
      In 61 squares, solid and tight,
      All matching in number, all black and all white.

      Their king, who had breakfasted late on some krill,
      Came sliding to join them, face down, from the hill.
      They shuffled about, and with him standing there
      They made, all together, one great solid square.

      Now here is my question, and then you may play:
      How many stood there in the great square that day?
      Count every last marcher, and count the king too,
      And give me the least that could possibly do.

      Solution of 61 * y^2 + 1 = x^2. The answer has 19 digits.
      Penguins in the great square: 3119882982860264401
      Side of each square (y): 226153980
      Side of the great square (x): 1766319049


      """
    expect run_command("solve 61 --count-king") == CommandResult { stdout: expected }
  })
}

fn great_square_riddle(count: Int, length: Str) -> Text {
  (x, y) = model.least_solution(count) else panic("a perfect square")
  """
    ~ The Parade of {count.with_commas()} Squares ~

    {verse.riddle(count, :great_square)}

    Solution of {count} * y^2 + 1 = x^2. The answer has {length}.
    Penguins in the great square: {model.answer(count, :great_square).decimal()}
    Side of each square (y): {y.decimal()}
    Side of the great square (x): {x.decimal()}


    """
}

test "and does so for each number, wherever it's given" with scenarios {
  with_tool(() => {
    stdout = great_square_riddle(2, "1 digit") + great_square_riddle(19, "5 digits")
    expect run_command("solve --count-king 2 19") == CommandResult { stdout }
  })
}

// In each of these, the number marching is all nines. The last has y = 33.
test "the answer's length counts the king, who may add a digit" with scenarios {
  (count, digits) =
    each((11, 3), (99, 3), (111_111, 7), (999_999_999_999, 13), (9_182_736_455_463_728_191, 23))
  with_tool(() => {
    stdout = great_square_riddle(count, "{digits} digits")
    expect stdout.contains(": 1{"0".repeat(digits - 1)}\n")
    expect run_command("solve {count} --count-king") == CommandResult { stdout }
  })
}

test "solve prints the continued fraction's answers, in the order asked" with scenarios {
  counts = List.filled_by(40, i => 1_000_040 - i)
  solutions = counts.filter_map(count => model.least_solution(count))
  with_tool(() => {
    output = run_command("solve {counts.map(count => "{count}").join(" ")}").stdout
    expect values(output, "Side of the great square (x): ")
      == solutions.map(((x, _)) => x.decimal())
    expect values(output, "Side of each square (y): ") == solutions.map(((_, y)) => y.decimal())
  })
}

test "a perfect square is refused before anything is printed" with scenarios {
  (square, option) = (each(1, 49, 9_223_372_030_926_249_001), each("", " --count-king"))
  with_tool(() => {
    stderr = "penguins: {square} is a perfect square, so it allows no parade\n"
    expect run_command("solve 61 {square}{option}") == CommandResult { exit_code: 1, stderr }
  })
}

test "rank lists the cruelest numbers" with scenarios {
  with_tool(() => {
    stdout = "61 squares: about 19 digits\n97 squares: about 16 digits\n"
    expect run_command("rank 1 100 -n 2") == CommandResult { stdout }
  })
}

test "rank keeps the crueler of two whose answers differ only in the fifteenth digit"
    with scenarios {
  with_tool(() => {
    ranked = run_command("rank 899999999999998 900000000000002 -n 2").stdout
    expect ranked.lines().map(line => "{line.cut(' ').0}") == ["900000000000001", "900000000000002"]
  })
}

test "rank puts the smaller of two ties first, and says 1 digit" with scenarios {
  with_tool(() => {
    stdout = """
      5 squares: about 2 digits
      7 squares: about 2 digits
      6 squares: about 2 digits
      2 squares: about 1 digit
      8 squares: about 1 digit
      3 squares: about 1 digit

      """
    expect run_command("rank 1 8") == CommandResult { stdout }
  })
}

test "hunt solves the dozen that rank lists" with scenarios {
  with_tool(() => {
    ranked = run_command("rank 5000 6000").stdout
    counts = ranked.lines().map(line => line.cut(' ').0)
    expect counts.size == 12
    expect run_command("hunt 5000 6000") == run_command("solve {counts.join(" ")}")
  })
}

// Checks rank's whole output, and that hunt solves the same numbers in the same order.
fn expect_listed_with(option: Str, arguments: Str, expected: [(Int, Int)]) {
  lines =
    expected.map(((count, digits)) => "{count} squares: about {digits.with_commas()} digits\n")
  counts = expected.map(((count, _)) => "{count}")
  with_tool(() => {
    expect run_command("rank {arguments}{option}") == CommandResult { stdout: lines.join("") }
    expect run_command("hunt {arguments}{option}")
      == run_command("solve {counts.join(" ")}{option}")
  })
}

// The king adds a digit to none of these answers, so counting him changes nothing in the list.
fn expect_listed(arguments: Str, expected: [(Int, Int)]) {
  expect_listed_with(each("", " --count-king"), arguments, expected)
}

test "a search picks the same numbers with --count-king" with scenarios {
  (arguments, expected) = each(
    ("1 100 --top 2", [(61, 19), (97, 16)].list()),
    ("1 1000 --top 3", [(661, 75), (541, 74), (421, 68)].list()),
    ("5 30 --records --fewest-squares --top 3", [(5, 2), (10, 3), (13, 6)].list()),
  )
  expect_listed(arguments, expected)
}

// 11 squares have 99 marchers, and 100 penguins in the great square.
test "the limits and rank's count go by the answer that's printed" with scenarios {
  (option, arguments, expected) = each(
    ("", "10 12", [(10, 3), (11, 2), (12, 2)].list()),
    (" --count-king", "10 12", [(10, 3), (11, 3), (12, 2)].list()),
    ("", "10 12 --max-digits 2", [(11, 2), (12, 2)].list()),
    (" --count-king", "10 12 --max-digits 2", [(12, 2)].list()),
    ("", "10 12 --min-digits 3", [(10, 3)].list()),
    (" --count-king", "10 12 --min-digits 3", [(10, 3), (11, 3)].list()),
  )
  expect_listed_with(option, arguments, expected)
}

test "hunt prints a riddle that's only long enough with the king" with scenarios {
  with_tool(() => {
    stdout = """
      ~ The Parade of 11 Squares ~

      One morning the penguins marched down to the bay
      In 11 squares, in their finest array,
      Each square just as deep as its front rank was wide,
      And each the same size as the square by its side.

      "There's room for one more," said their king, "I believe,"
      And he stepped in among them, and none had to leave.
      They broke up their ranks, and they waddled with care
      Till the whole of them stood in a single full square.

      Now here is my question, and then you may play:
      How many stood there in the great square that day?
      Count every last marcher, and count the king too,
      And give me the least that could possibly do.

      Solution of 11 * y^2 + 1 = x^2. The answer has 3 digits.
      Penguins in the great square: 100
      Side of each square (y): 3
      Side of the great square (x): 10


      """
    expect run_command("hunt 11 12 --min-digits 3 --count-king") == CommandResult { stdout }
  })
}

test "a record that the king makes too long is left out, and still stands" with scenarios {
  command = each("hunt", "rank")
  with_tool(() => {
    stderr = "penguins: no riddle from 11 to 12 has an answer within the limits\n"
    expect run_command("{command} 11 12 --records --max-digits 2 --count-king")
      == CommandResult { exit_code: 1, stderr }
  })
}

test "--top cuts what the digit limits keep" with scenarios {
  expect_listed("1 1000 --min-digits 20 --max-digits 30 --top 4", [
    (709, 30),
    (989, 30),
    (913, 30),
    (974, 30),
  ])
}

test "the widest limits leave nothing out" with scenarios {
  expect_listed("1 100 -n 2 --min-digits 1 --max-digits 9223372036854775807", [(61, 19), (97, 16)])
}

test "next to a power of ten, the true length decides and is shown" with scenarios {
  expect_listed("999999999999999998 1000000000000000002 --min-digits 36 --max-digits 36", [
    (999_999_999_999_999_998, 36),
  ])
}

test "--fewest-squares stops once it has enough" with scenarios {
  expect_listed("1 9223372036854775807 --min-digits 1000 --fewest-squares --top 3", [
    (56_149, 1020),
    (58_909, 1050),
    (60_589, 1107),
  ])
}

test "61 is the first number with more than ten digits" with scenarios {
  expect_listed("1 1000 --min-digits 11 --fewest-squares --top 1", [(61, 19)])
}

test "records start at FROM" with scenarios {
  expect_listed("5 30 --records --fewest-squares", [(5, 2), (10, 3), (13, 6), (29, 8)])
}

test "records are judged before the digit limits" with scenarios {
  expect_listed("1 1000 --records --min-digits 10 --max-digits 30", [(109, 29), (61, 19), (53, 10)])
}

test "a record that's too long ends the search" with scenarios {
  expect_listed("1 9223372036854775807 --records --max-digits 30 -n 2", [(109, 29), (61, 19)])
}

test "a near tie is in its exact order" with scenarios {
  expect_listed("899999999999998 900000000000002 -n 3", [
    (900_000_000_000_001, 31),
    (900_000_000_000_002, 30),
    (899_999_999_999_998, 30),
  ])
}

test "--fewest-squares goes on past 2^52, where the wheels start to turn alone" with scenarios {
  (middle, options) = (1 << 52, "--fewest-squares --min-digits 17 --max-digits 100 --top 7")
  expect_listed("{middle - 8} {middle + 8} {options}", [
    (middle - 8, 31),
    (middle - 4, 31),
    (middle - 2, 32),
    (middle + 1, 32),
    (middle + 2, 32),
    (middle + 4, 31),
    (middle + 8, 31),
  ])
}

test "records are found among wheels that turn alone" with scenarios {
  expect_listed("999999680000025598 999999680000025700 --records --max-digits 1000", [
    (999_999_680_000_025_609, 70),
    (999_999_680_000_025_601, 37),
    (999_999_680_000_025_598, 36),
  ])
}

test "a small upper limit cuts the widest range short" with scenarios {
  expected = [(60, 3), (240, 3), (960, 3), (899, 3)]
  expect_listed("1 9223372036854775807 --max-digits 3 --top 4", expected)
}

test "if nothing is kept, there's no riddle" with scenarios {
  (command, (from, to)) = (each("hunt", "rank"), each((1, 1000), (49, 50), (61, 61)))
  with_tool(() => {
    stderr = "penguins: no riddle from {from} to {to} has an answer within the limits\n"
    expect run_command("{command} {from} {to} --min-digits 76")
      == CommandResult { exit_code: 1, stderr }
  })
}

test "a range that is only a perfect square is refused" with scenarios {
  (command, options) = (
    each("hunt", "rank"),
    each(
      "",
      " --min-digits 5",
      " --min-digits 5 --records",
      " --max-digits 1 --fewest-squares",
      " --count-king",
    ),
  )
  with_tool(() => {
    stderr = "penguins: 49 is a perfect square, so it allows no parade\n"
    expect run_command("{command} 49 49{options}") == CommandResult { exit_code: 1, stderr }
  })
}

test "the help describes each way to choose" with scenarios {
  command = each("hunt", "rank")
  with_tool(() => {
    help = run_command("{command} --help").stdout
    for option in ["--min-digits A ", "--max-digits B ", "--records ", "--fewest-squares "] {
      expect values(help, "  {option}").count(description => not description.is_blank()) == 1
    }
  })
}

test "and --count-king, for every command" with scenarios {
  command = each("hunt", "rank", "solve")
  with_tool(() => {
    descriptions = values(run_command("{command} --help").stdout, "  --count-king ")
    expect descriptions.count(description => description.contains("great square")) == 1
  })
}

test "a wrong command line exits with 2" with scenarios {
  arguments = each(
    "",
    "solve",
    "solve 0",
    "solve -2",
    "solve two",
    "solve 9223372036854775808",
    "hunt 5",
    "hunt 9 5",
    "rank 9 5",
    "hunt 0 5",
    "hunt 2 5 -n 0",
    "rank 1 1000 --min-digits 31 --max-digits 30",
    "hunt 49 49 --min-digits 2 --max-digits 1",
    "hunt 2 5 --min-digits 0",
    "rank 2 5 --max-digits 0",
    "rank 2 5 --max-digits -1",
    "rank 2 5 --min-digits 1.5",
    "rank 2 5 --min-digits",
    "hunt 2 5 --max-digits 9223372036854775808",
    "solve 61 --min-digits 1",
    "solve 61 --max-digits 100",
    "solve 61 --records",
    "solve 61 --fewest-squares",
    "solve --count-king",
    "hunt 9 5 --count-king",
  )
  with_tool(() => {
    result = run_command(arguments)
    expect result.exit_code == 2 and result.stdout == "" and result.stderr != ""
  })
}

test "a reader that goes away ends the program with 141" with scenarios {
  with_tool(() => {
    process = start_command("solve 61")
    process.close_output()
    expect process.wait_for_exit(1m) == 141
  })
}
