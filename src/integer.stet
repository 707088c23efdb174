// Whole numbers of any size.
//
// A limb holds six decimal digits. Every answer is printed and then read back, and with decimal
// limbs both take linear time. Limbs lie on both sides of zero, so that the terms of a product's
// column mostly cancel, and a float can hold their sum.
import ./carry { Bit, Carry, Limb, are_balanced, base }
import ./comparison { Comparison }
import ./convolution { Columns, Workspace }
import ./value { value_of, weight }

// Up to this many limbs, long multiplication is faster than a transform.
const max_short_size = 12

// Above this many limbs, a product's columns are too large for floats, unless limbs are halved.
const max_whole_size = 600_000
const half_base = 1000

// A float holds the sum of three limbs, each times up to this. A larger factor is split into limbs.
const max_whole_factor = 1 << 28

// Sums are worked out this many limbs at a time, which stay in the fastest cache.
const block_size = 512

// The least significant limb comes first. Each is smaller than the base, so the last gives the
// sign. A number can have several forms, so `==` is no use.
pub type Integer { pub readonly limbs: List<Limb> }
  claim are_balanced(@limbs)
  claim @limbs.is_empty() or @limbs[@limbs.size - 1] != 0

pub spec fn Integer.value(self) -> Int { value_of(@limbs) }

// One part of a sum: `factor` times a long number.
pub data Term { factor: i128, number: read Integer }

pub fn Integer.new(number: i128) -> Integer {
  claim result.value() == number

  var limbs = List<Limb>(), rest = number
  while rest != 0 {
    invariant value_of(limbs) + rest * weight(limbs.size) == number

    (high, low) = (rest / base, rest % base)
    nearest = low / (base / 2)
    limbs.push(Limb(low - nearest * base))
    rest = high + nearest
  }

  Integer { limbs }
}

// Says whether this number is the other plus `gap`.
pub fn Integer.is_above(self, other: Integer, gap: Bit) -> Bool {
  claim if result { @value() == other.value() + gap }

  shared = min(@limbs.size, other.limbs.size)
  var comparison = Comparison.with_gap(gap)
  comparison.add(@limbs[..shared], other.limbs[..shared])
  for at in shared..max(@limbs.size, other.limbs.size) {
    invariant if not comparison.has_differed {
      @value_below(at) - other.value_below(at) - gap == comparison.carry * weight(at)
    }

    comparison.add_one(@limb(at), other.limb(at))
  }

  comparison.is_equal()
}

// Limbs above the last are 0.
pub inline fn Integer.limb(self, at: Int) -> Limb { @limbs.get(at) else 0 }

// What the limbs below this place are worth.
pub spec fn Integer.value_below(self, place: Int) -> Int {
  value_of(@limbs[..max(0, min(place, @limbs.size))])
}

// Returns twice the number, plus `extra`.
pub simd fn Integer.doubled(take self, extra: Bit) -> Integer {
  claim result.value() == 2 * @value() + extra

  var limbs = take @limbs, carries = [Overflow(extra); 16]
  limbs.grow_to(limbs.size.round_down(16) + 16, 0)
  spec padded = limbs
  for at in 0..limbs.size / 16 {
    invariant limbs.size == padded.size and carries[15] == carried_into(padded, 16 * at, extra)
    invariant every i in 16 * at..limbs.size { limbs[i] == padded[i] }

    edit row = limbs.chunk(at, 16)
    var outgoing = [Overflow(0); 16], incoming = [Overflow(0); 16]
    for lane in 0..16 { outgoing[lane] = overflow_of_double(row[lane]) }
    for lane in 0..16 {
      incoming[lane] = if lane == 0 { carries[15] } else { outgoing[lane - 1] }
    }

    for lane in 0..16 {
      row[lane] = 2 * row[lane] - overflow_of_double(row[lane]) * base + incoming[lane]
      carries[lane] = outgoing[lane]
    }
  }

  proof doubling_adds_up(padded, limbs, extra, limbs.size)
  trimmed(limbs)
}

spec fn carried_into(limbs: [Limb], at: Int, extra: Bit) -> Int {
  if 0 < at <= limbs.size { overflow_of_double(limbs[at - 1]) } else { extra }
}

spec fn doubled_limb(limbs: [Limb], at: Int, extra: Bit) -> Int {
  require 0 <= at < limbs.size

  2 * limbs[at] - overflow_of_double(limbs[at]) * base + carried_into(limbs, at, extra)
}

proof fn doubling_adds_up(before: [Limb], after: [Limb], extra: Bit, size: Int) {
  require 0 <= size <= before.size == after.size
  require every at in 0..after.size { after[at] == doubled_limb(before, at, extra) }
  claim value_of(after[..size]) + carried_into(before, size, extra) * weight(size)
    == 2 * value_of(before[..size]) + extra
  decreases size

  if size > 0 { doubling_adds_up(before, after, extra, size - 1) }
}

type Overflow = i32 where -1 <= it <= 1

inline fn overflow_of_double(limb: Limb) -> Overflow {
  if limb > base / 4 { 1 } else if limb < -base / 4 { -1 } else { 0 }
}

pub fn sum(terms: [Term]) -> Integer {
  require terms.size <= 3

  var parts = List<Part>()
  for term in terms {
    if -max_whole_factor <= term.factor <= max_whole_factor {
      parts.push(Part { factor: F64(Int(term.factor)), shift: 0, limbs: term.number.limbs })
    } else {
      add_parts(edit parts, Integer(term.factor), term.number)
    }
  }

  sum_of_parts(parts)
}

// One row of a long multiplication: a limb times a number, `shift` limbs up.
type Part { factor: F64, shift: Size, limbs: [Limb] }

fn add_parts(edit parts: List<Part>, short: Integer, long: Integer) {
  from long

  for shift, limb in short.limbs {
    if limb != 0 {
      parts.push(Part { factor: F64(limb), shift, limbs: long.limbs })
    }
  }
}

simd fn sum_of_parts(parts: [Part]) -> Integer {
  var size = 0
  for part in parts { size = max(size, part.shift + part.limbs.size) }
  size = (size + 2).round_up(8)
  var limbs = List.filled(size, Limb(0)), carry = Carry(), block = [0.0; block_size]
  for start in 0..size by block_size {
    end = min(start + block_size, size)
    edit columns = block[..end - start]
    for part in parts {
      from = max(start, part.shift)
      to = min(end, part.shift + part.limbs.size)
      if from < to {
        add_multiple(
          edit columns[from - start..to - start],
          part.factor,
          part.limbs[from - part.shift..to - part.shift],
        )
      }
    }

    for at in 0..columns.size / 8 {
      edit eight = columns[8 * at..8 * at + 8]
      var row = [0.0; 8]
      for lane in 0..8 { row[lane] = eight[lane] }
      for lane in 0..8 { eight[lane] = 0.0 }
      carry.next(row, edit limbs.chunk(start / 8 + at, 8))
    }
  }

  if not carry.is_sure() { panic("a sum has too many terms") }
  trimmed(limbs)
}

inline fn add_multiple(edit columns: [F64], factor: F64, limbs: [Limb]) {
  require columns.size == limbs.size

  for at in 0..limbs.size { columns[at] = F64(limbs[at]).mul_add(factor, columns[at]) }
}

pub fn Integer.squared(self, edit room: Workspace) -> Integer {
  products(self, Integer(0), 1, edit room).remove(0)
}

// Returns the first `count` of a², a·b and b², which share their transforms.
pub fn products(a: Integer, b: Integer, count: Int, edit room: Workspace) -> List<Integer> {
  require 1 <= count <= 3

  size = max(a.limbs.size, b.limbs.size)
  if size <= max_short_size {
    return List.filled_by(
      count,
      at => short_product(if at < 2 { a } else { b }, if at < 1 { a } else { b }),
    )
  }

  if size <= max_whole_size and whole_products(a, b, count, edit room) is some(found) {
    return found
  }

  halved_products(a, b, count, edit room)
}

fn short_product(a: Integer, b: Integer) -> Integer {
  var parts = List<Part>()
  add_parts(edit parts, a, b)
  sum_of_parts(parts)
}

// Returns none if rounding may have spoiled a product. That takes limbs that are large and all
// alike, so that they don't cancel.
fn whole_products(a: Integer, b: Integer, count: Int, edit room: Workspace) -> List<Integer>? {
  room.multiply(a.limbs, b.limbs, count)
  var found = List<Integer>()
  for product in 0..count { found.push(try carried(room.columns(product))) }
  found
}

simd fn carried(columns: Columns) -> Integer? {
  // The spare limbs leave room for `doubled`.
  var limbs = List.filled(8 * columns.row_count + 24, Limb(0)), carry = Carry()
  for at in 0..columns.row_count { carry.next(columns.row(at), edit limbs.chunk(at, 8)) }
  carry.next([0.0; 8], edit limbs.chunk(columns.row_count, 8))
  if carry.is_sure() { trimmed(limbs) } else { none }
}

// With three digits in a limb, the transforms are twice as long, and their errors are a million
// times smaller.
fn halved_products(a: Integer, b: Integer, count: Int, edit room: Workspace) -> List<Integer> {
  room.multiply(a.halves(), b.halves(), count)
  var found = List<Integer>()
  for product in 0..count {
    columns = room.columns(product)
    (even, odd) = (every_other(columns, 0), every_other(columns, 1))
    found.push(sum([Term { factor: 1, number: even }, Term { factor: half_base, number: odd }]))
  }

  found
}

fn Integer.halves(self) -> List<Limb> {
  var halves = List.filled(2 * @limbs.size, Limb(0))
  for at, limb in @limbs {
    high = (limb + half_base / 2).floor_div(half_base)
    (halves[2 * at], halves[2 * at + 1]) = (limb - high * half_base, high)
  }

  halves
}

// Returns the number that the even columns make, or the odd ones.
simd fn every_other(columns: Columns, first: Int) -> Integer {
  rows = columns.row_count
  var limbs = List.filled(8 * (rows / 2 + 2), Limb(0)), carry = Carry()
  for at in 0..rows / 2 + 2 {
    var row = [0.0; 8]
    for lane in 0..8 {
      source = 2 * at + lane / 4
      if source < rows { row[lane] = columns.row(source)[2 * (lane % 4) + first] }
    }

    carry.next(row, edit limbs.chunk(at, 8))
  }

  if not carry.is_sure() { panic("a product of halved limbs should be exact") }
  trimmed(limbs)
}

fn trimmed(take limbs: List<Limb>) -> Integer {
  proved require are_balanced(limbs)
  claim result.value() == value_of(limbs)

  size = (limbs.find_last_where(limb => limb != 0) else -1) + 1
  limbs.truncate(size)
  Integer { limbs }
}
