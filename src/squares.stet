// The numbers of squares that allow a parade.

pub type Count = Int where it >= 1, "has to be at least 1"

// `count` is the N of N·y² + 1 = x², and `root` is its square root, rounded down. It's never a
// perfect square, so nothing that takes a Squares has to ask.
pub type Squares { pub readonly count: Count, pub readonly root: Int }
  claim @root >= 1 and @root * @root < @count < (@root + 1) * (@root + 1)

// Returns none for a perfect square.
pub fn Squares.of(count: Count) -> Squares? {
  claim (result is none) == any side: Int { side * side == count }
  claim if result is some(squares) { squares.count == count }
  claim never panics

  root = count.isqrt()
  if root * root == count { return none }
  prove every side: Int { side * side != count } by { no_square_between(root, side) }
  Squares { count, root }
}

pub proof fn no_square_between(root: Int, side: Int) {
  require root >= 0
  claim side * side <= root * root or side * side >= (root + 1) * (root + 1)
}

// Refusing a perfect square loses nobody a riddle, since it has no parade at all.
pub proof fn perfect_square_has_no_parade(root: Int, side: Int, great_side: Int) {
  require root >= 1, side >= 1, great_side >= 1
  claim root * root * side * side + 1 != great_side * great_side
}
