// Whole numbers of any size.
//
// A limb holds six decimal digits. Every answer is printed and then read back, and with decimal
// limbs both take linear time. Limbs lie on both sides of zero, so that the terms of a product's
// column mostly cancel, and a float can hold their sum.
import ./carry { Carry, base }
import ./convolution { Columns }

// Up to this many limbs, long multiplication is faster than a transform.
const max_short_size = 12

// Above this many limbs, a product's columns are too large for floats, unless limbs are halved.
const max_whole_size = 600_000
const half_base = 1000

// Sums are worked out this many limbs at a time, which stay in the fastest cache.
const block_size = 512

// The least significant limb comes first, and the last isn't zero. No limb is further than 502,000
// from zero, so the last gives the sign. A number can have several forms, so `==` is no use.
pub type Integer { limbs: List<i32> }

// One part of a sum: `factor` times a long number.
pub data Term { factor: i128, number: read Integer }

pub fn Integer.new(number: i128) -> Integer {
  var limbs = List<i32>(), rest = number
  while rest != 0 {
    (high, low) = (rest / base, rest % base)
    nearest = low / (base / 2)
    limbs.push(i32(low - nearest * base))
    rest = high + nearest
  }

  Integer { limbs }
}

// Takes the usual limbs, from 0 to base - 1.
pub simd fn Integer.of_plain_limbs(plain: [i32]) -> Integer {
  var limbs = List.filled(plain.size + 1, i32(0))
  if plain.is_empty() { return trimmed(limbs) }

  limbs[0] = plain[0] - i32(base) * is_high(plain[0])
  for at in 1..plain.size {
    limbs[at] = plain[at] - i32(base) * is_high(plain[at]) + is_high(plain[at - 1])
  }

  limbs[plain.size] = is_high(plain[plain.size - 1])
  trimmed(limbs)
}

inline fn is_high(limb: i32) -> i32 {
  if limb >= i32(base / 2) { 1 } else { 0 }
}

// Returns the usual limbs, from 0 to base - 1. Panics if the number is negative.
pub simd fn Integer.plain_limbs(self) -> List<i32> {
  if (@limbs.last() else return []) < 0 { panic("the number shouldn't be negative") }

  // Each negative limb borrows from the next.
  var plain = List.filled(@limbs.size, i32(0)), least: i32 = 0
  plain[0] = @limbs[0] + i32(base) * is_negative(@limbs[0])
  for at in 1..@limbs.size {
    limb = @limbs[at] + i32(base) * is_negative(@limbs[at]) - is_negative(@limbs[at - 1])
    plain[at] = limb
    least = min(least, limb)
  }

  // That leaves -1 where a zero has lent, which is rare.
  if least < 0 {
    for at in 1..plain.size - 1 {
      if plain[at] < 0 {
        (plain[at], plain[at + 1]) = (plain[at] + i32(base), plain[at + 1] - 1)
      }
    }
  }

  if plain.last() == 0 { _ = plain.pop() }
  plain
}

inline fn is_negative(limb: i32) -> i32 {
  if limb < 0 { 1 } else { 0 }
}

// Says whether this number is the other plus `gap`, which is 0 or 1.
pub simd fn Integer.is_above(self, other: Integer, gap: i32) -> Bool {
  require 0 <= gap <= 1

  // If it is, then each pair of limbs differs by the carry in, less the base times the carry out.
  // So the difference shows both carries, and no lane has to wait for the one before.
  size = max(@limbs.size, other.limbs.size)
  shared = min(@limbs.size, other.limbs.size)
  var faults: i32 = 0
  for at in 1..shared {
    faults |= fault(@limbs[at] - other.limbs[at], @limbs[at - 1] - other.limbs[at - 1])
  }

  for at in max(shared, 1)..=max(size, 1) {
    faults |= fault(@limb(at) - other.limb(at), @limb(at - 1) - other.limb(at - 1))
  }

  faults == 0 and fault(@limb(0) - other.limb(0) - gap, 0) == 0
}

// Returns 0 if the difference of two limbs fits with that of the two before.
inline fn fault(difference: i32, previous: i32) -> i32 {
  difference + carry_out(previous) - i32(base) * carry_out(difference)
}

inline fn carry_out(difference: i32) -> i32 { is_high(difference) - is_high(-difference) }

// Limbs above the last are 0.
inline fn Integer.limb(self, at: Int) -> i32 { @limbs.get(at) else 0 }

pub fn sum(terms: [Term]) -> Integer {
  var parts = List<Part>()
  for term in terms { add_parts(edit parts, Integer(term.factor), term.number) }
  sum_of_parts(parts)
}

// One row of a long multiplication: a limb times a number, `shift` limbs up.
type Part { factor: F64, shift: Size, limbs: [i32] }

fn add_parts(edit parts: List<Part>, short: Integer, long: Integer) {
  from long

  for shift, limb in short.limbs {
    if limb != 0 {
      parts.push(Part { factor: F64(limb), shift, limbs: long.limbs })
    }
  }
}

simd fn sum_of_parts(parts: [Part]) -> Integer {
  var size = 0
  for part in parts { size = max(size, part.shift + part.limbs.size) }
  var limbs = List.filled((size + 2).round_up(8), i32(0))
  var carry = Carry(), block = [0.0; block_size]
  for start in 0..limbs.size by block_size {
    end = min(start + block_size, limbs.size)
    edit columns = block[..end - start]
    for part in parts {
      from = max(start, part.shift)
      to = min(end, part.shift + part.limbs.size)
      if from < to {
        add_multiple(
          edit columns[from - start..to - start],
          part.factor,
          part.limbs[from - part.shift..to - part.shift],
        )
      }
    }

    for at in 0..columns.size / 8 {
      edit eight = columns[8 * at..8 * at + 8]
      var row = [0.0; 8]
      for lane in 0..8 { row[lane] = eight[lane] }
      for lane in 0..8 { eight[lane] = 0.0 }
      carry.next(row, edit limbs[start + 8 * at..start + 8 * at + 8])
    }
  }

  if not carry.is_sure() { panic("a sum has too many terms") }
  trimmed(limbs)
}

inline fn add_multiple(edit columns: [F64], factor: F64, limbs: [i32]) {
  require columns.size == limbs.size

  for at in 0..limbs.size { columns[at] = F64(limbs[at]).mul_add(factor, columns[at]) }
}

pub fn Integer.squared(self) -> Integer { products(self, Integer(0), 1).remove(0) }

// Returns the first `count` of a², a·b and b², which share their transforms.
pub fn products(a: Integer, b: Integer, count: Int) -> List<Integer> {
  require 1 <= count <= 3

  size = max(a.limbs.size, b.limbs.size)
  if size <= max_short_size {
    return List.filled_by(
      count,
      at => short_product(if at < 2 { a } else { b }, if at < 1 { a } else { b }),
    )
  }

  if size <= max_whole_size and whole_products(a, b, count) is some(found) { return found }
  halved_products(a, b, count)
}

fn short_product(a: Integer, b: Integer) -> Integer {
  var parts = List<Part>()
  add_parts(edit parts, a, b)
  sum_of_parts(parts)
}

// Returns none if rounding may have spoiled a product. That takes limbs that are large and all
// alike, so that they don't cancel.
fn whole_products(a: Integer, b: Integer, count: Int) -> List<Integer>? {
  var found = List<Integer>()
  for columns in take convolution.products(a.limbs, b.limbs, count) {
    found.push(try carried(columns))
  }

  found
}

simd fn carried(columns: Columns) -> Integer? {
  rows = columns.row_count()
  var limbs = List.filled(8 * rows + 8, i32(0)), carry = Carry()
  for at in 0..rows { carry.next(columns.row(at), edit limbs[8 * at..8 * at + 8]) }
  carry.next([0.0; 8], edit limbs[8 * rows..8 * rows + 8])
  if carry.is_sure() { trimmed(limbs) } else { none }
}

// With three digits in a limb, the transforms are twice as long, and their errors are a million
// times smaller.
fn halved_products(a: Integer, b: Integer, count: Int) -> List<Integer> {
  var found = List<Integer>()
  for columns in take convolution.products(a.halves(), b.halves(), count) {
    (even, odd) = (every_other(columns, 0), every_other(columns, 1))
    found.push(sum([Term { factor: 1, number: even }, Term { factor: half_base, number: odd }]))
  }

  found
}

fn Integer.halves(self) -> List<i32> {
  var halves = List.filled(2 * @limbs.size, i32(0))
  for at, limb in @limbs {
    high = (Int(limb) + half_base / 2).floor_div(half_base)
    (halves[2 * at], halves[2 * at + 1]) = (i32(limb - high * half_base), i32(high))
  }

  halves
}

// Returns the number that the even columns make, or the odd ones.
simd fn every_other(columns: Columns, first: Int) -> Integer {
  rows = columns.row_count()
  var limbs = List.filled(8 * (rows / 2 + 2), i32(0)), carry = Carry()
  for at in 0..limbs.size / 8 {
    var row = [0.0; 8]
    for lane in 0..8 {
      source = 2 * at + lane / 4
      if source < rows { row[lane] = columns.row(source)[2 * (lane % 4) + first] }
    }

    carry.next(row, edit limbs[8 * at..8 * at + 8])
  }

  if not carry.is_sure() { panic("a product of halved limbs should be exact") }
  trimmed(limbs)
}

fn trimmed(take limbs: List<i32>) -> Integer {
  limbs.truncate((limbs.find_last_where(limb => limb != 0) else -1) + 1)
  Integer { limbs }
}
