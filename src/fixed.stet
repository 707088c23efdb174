// Helpers for arrays, whose size is fixed.

// Returns `f` of each item, as an array. The array isn't empty.
pub inline fn map<T: Copy, U: Plain, n>(items: [T; n], f: fn(T) -> U) -> [U; n] {
  var results = [f(items[0]); n]
  for at in 1..n { results[at] = f(items[at]) }
  results
}

expect map([1, 2, 3], number => number * number) == [1, 4, 9]
