// Short ways to make the values that tests start from. These call the program's own code, so they
// don't say what's right, as model.tests and paper.tests do.
import ./decimal
import ./estimate { Estimate }
import ./integer { Integer }
import ./squares { Count, Squares }

pub fn squares_of(count: Count) -> Squares { Squares.of(count) else panic("a perfect square") }

pub fn estimate_of(count: Count) -> Estimate { Estimate.of(squares_of(count)) }

pub fn written(number: Integer) -> List<u8> {
  var digits = List.filled(decimal.digit_count(number), u8(0))
  decimal.write(number, edit digits)
  digits
}
