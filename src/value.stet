// What a list of limbs stands for, for claims. None of this is in the built program.
import ./carry { Limb, base }

// What a limb of 1 is worth at this place.
pub spec fn weight(place: Int) -> Int {
  claim result >= 1

  if place <= 0 { 1 } else { base * weight(place - 1) }
}

pub spec fn value_of(limbs: [Limb]) -> Int {
  last = limbs.last() else return 0
  value_of(limbs[..limbs.size - 1]) + last * weight(limbs.size - 1)
}

pub proof fn weights_multiply(a: Int, b: Int) {
  require a >= 0, b >= 0
  claim weight(a + b) == weight(a) * weight(b)

  if b > 0 { weights_multiply(a, b - 1) }
}

pub proof fn one_more_limb(limbs: [Limb], at: Int) {
  require 0 <= at < limbs.size
  claim value_of(limbs[..at + 1]) == value_of(limbs[..at]) + limbs[at] * weight(at)
}

pub proof fn more_limbs(limbs: [Limb], start: Int, end: Int) {
  require 0 <= start <= end <= limbs.size
  claim value_of(limbs[..end])
    == value_of(limbs[..start]) + weight(start) * value_of(limbs[start..end])
  decreases end

  if end > start {
    more_limbs(limbs, start, end - 1)
    weights_multiply(start, end - start - 1)
  }
}

pub proof fn zeros_add_nothing(limbs: [Limb], size: Int) {
  require 0 <= size <= limbs.size, every at in size..limbs.size { limbs[at] == 0 }
  claim value_of(limbs) == value_of(limbs[..size])
  decreases limbs.size

  if size < limbs.size { zeros_add_nothing(limbs[..limbs.size - 1], size) }
}
