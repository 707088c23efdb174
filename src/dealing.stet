// Deals a list of candidates into parts, for the cores to work on.
import ./ceiling { Candidate }
import ./lanes
import ./squares { Count }

// A part's last few wheels leave most of its lanes idle, so each core gets only one part, unless
// the parts would be larger than this. Then it gets several, in case one core is slower than
// another.
const large_part = 640
const max_parts_per_core = 16

// Numbers are dealt to the parts this many at a time, so that each gets every remainder by 8.
const full_hand = 8

// The places from 0 up to `size` go to each of the parts in turn, `hand` at a time.
pub type Deal { pub readonly parts: Int, size: Int, hand: Int }

// A core turns the wheels that are too large for the lanes one after another. So those are spread
// as thinly as they can be, or a few long ones could queue up while other cores are idle.
pub fn Deal.new(
  size: Int,
  candidate_at: fn(Int) -> Candidate,
  cores: Count,
  parts_per_core: Int = 1,
) -> Deal {
  for at in 0..size {
    if not lanes.turns_alone(candidate_at(at).count) {
      parts = min(cores * parts_per_core, size.ceil_div(full_hand))
      return Deal { parts, size, hand: full_hand }
    }
  }

  Deal { parts: min(cores * max_parts_per_core, size), size, hand: 1 }
}

// Says how many parts to cut one core's share into, if each part holds `wanted` leaders of its own.
// If those are many, a part has to be many times larger.
pub fn parts_for(share: Int, wanted: Count) -> Int {
  parts = if wanted > 4 * large_part { share / wanted / 8 } else { share / large_part }
  parts.clamp(1, max_parts_per_core)
}

// The places that one part has left. The step after its last may not fit in an Int.
pub type Places { deal: Deal, at: i128 }

pub fn Deal.places(self, part: Int) -> Places { Places { deal: self, at: i128(part) * @hand } }

pub inline fn Places.next(edit self) -> Int? {
  Deal { parts, size, hand } = @deal
  if @at >= size { return none }
  place = Int(@at)
  @at += if place % hand == hand - 1 { (parts - 1) * hand + 1 } else { 1 }
  place
}
