// Fermat's test, which shows that a number has several prime factors without finding them.
import ./fixed

// Each step waits for three multiplications, so this many numbers take their steps in turn.
pub const batch_size = 4

// Where this is true, the number has at least two different prime factors. It's true of nearly
// every such number. The numbers are odd, and below 2^63.
//
// For a prime p, 2^(n - 1) - 1 is a multiple of p whenever n is a power of p. So its 64th power is
// a multiple of n.
pub simd fn shows_two_primes(numbers: [u64; batch_size]) -> [Bool; batch_size] {
  moduli = fixed.map(numbers, number => Modulus(number))
  var powers = fixed.map(moduli, modulus => modulus.one), all_bits: u64 = 0
  for number in numbers { all_bits |= number }
  for bit in reverse 0..all_bits.bit_width() {
    for at in 0..batch_size {
      doubling = Int(((numbers[at] ^ 1) >> bit) & 1)
      powers[at] = moduli[at].times(powers[at], powers[at] <<% doubling)
    }
  }

  for at in 0..batch_size { powers[at] = moduli[at].minus(powers[at], moduli[at].one) }
  for _ in 0..6 {
    for at in 0..batch_size { powers[at] = moduli[at].times(powers[at], powers[at]) }
  }

  fixed.map(powers, power => power != 0)
}

// Arithmetic in Montgomery's form, where x is held as x·2^64, so that no step divides.
type Modulus { number: u64, inverse: u64, one: u64 }

inline fn Modulus.new(number: u64) -> Modulus {
  require number % 2 == 1, number < 1 << 63

  // This is right modulo 2^5, and each pass of Newton's method doubles the bits that are.
  var inverse = (3 *% number) ^ 2
  for _ in 0..4 { inverse = inverse *% (2 -% number *% inverse) }
  Modulus { number, inverse, one: (0 -% number) % number }
}

// a is below the modulus.
inline fn Modulus.times(self, a: u64, b: u64) -> u64 {
  @minus(a.mul_high(b), (a *% b *% @inverse).mul_high(@number))
}

// Both are below the modulus. Of the two ways to subtract them, the wrong one is the larger.
inline fn Modulus.minus(self, a: u64, b: u64) -> u64 { min(a -% b, a -% b +% @number) }
