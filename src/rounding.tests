test "a root is rounded to the nearest" (numerator: u16, below: u8) {
  denominator = Int(below) + 1
  root = nearest_root(Integer.from_int(numerator), Integer.from_int(denominator))
  expect root.to_float() == (F64(numerator) / F64(denominator)).sqrt().round_half_even()
}

test "a root that's too long for a float is rounded exactly" {
  even = Integer.from_int(10).pow(30)
  odd = even.add_int(1)
  for (below, at_tie) in [(even, even), (odd, odd.add_int(1))] {
    halves = below.mul_int(2).add_int(1)
    four = Integer.from_int(4)
    expect nearest_root(halves.mul(halves).sub_int(1), four) == below
    expect nearest_root(halves.mul(halves), four) == at_tie
    expect nearest_root(halves.mul(halves).add_int(1), four) == below.add_int(1)
  }
}
