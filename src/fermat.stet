// Fermat's test, which shows that a number has several prime factors without finding them.

// If this is true, the number has at least two different prime factors. It's true of nearly every
// such number.
//
// For a prime p, 2^(n - 1) - 1 is a multiple of p whenever n is a power of p. So its 64th power is
// a multiple of n.
pub fn shows_two_primes(number: u64) -> Bool {
  require number % 2 == 1, 1 < number < 1 << 63

  modulus = Modulus(number)
  one = (0 -% number) % number
  var power = one
  for bit in reverse 0..number.bit_width() {
    power = modulus.square(power)
    power = modulus.reduced(power << Int(((number - 1) >> bit) & 1))
  }

  var difference = modulus.reduced(power + (number - one))
  for _ in 0..6 { difference = modulus.square(difference) }
  difference != 0
}

// Arithmetic in Montgomery's form, where x is held as x·2^64, so that no step divides.
type Modulus { number: u64, inverse: u64 }

fn Modulus.new(number: u64) -> Modulus {
  // This is right modulo 2^5, and each pass of Newton's method doubles the bits that are.
  var inverse = (3 *% number) ^ 2
  for _ in 0..4 { inverse = inverse *% (2 -% number *% inverse) }
  Modulus { number, inverse }
}

fn Modulus.square(self, x: u64) -> u64 {
  @reduced(x.mul_high(x) + @number - (x *% x *% @inverse).mul_high(@number))
}

// x is below twice the modulus. If it's below the modulus, the difference wraps and is the larger.
fn Modulus.reduced(self, x: u64) -> u64 { min(x, x -% @number) }
