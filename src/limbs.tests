import random

// The plain version is long multiplication, one row at a time.
fn plain_product(a: [Limb], b: [Limb]) -> List<Limb> {
  var product = List.filled(a.size + b.size, Limb(0))
  for i, left in a {
    var carry: i128 = 0
    for j, right in b {
      cell = i128(left) * right + product[i + j] + carry
      product[i + j] = u64(cell % base)
      carry = cell / base
    }

    product[i + b.size] = u64(carry)
  }

  product
}

type Filling = nines | mixed | extremes

fn filled(size: Size, filling: Filling) -> List<Limb> {
  var rng = random.new(size), number = List<Limb>()
  for _ in 0..size {
    number.push(match filling {
      :nines => base - 1
      :mixed => u64(rng.below(Int(base)))
      :extremes => u64(rng.below(2)) * (base - 1)
    })
  }

  number
}

// The sizes are on both sides of each point where `multiply` changes its method.
test "every way of multiplying matches long multiplication" {
  filling = each(Filling.all)
  a = filled(each(0, 1, 64, 65, 66, 129, 130, 131, 301), filling)
  b = filled(each(0, 2, 64, 65, 66, 151, 152), filling)
  expect product_of(a, b) == plain_product(a, b)
}
