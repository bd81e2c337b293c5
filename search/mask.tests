fn mask_of(numbers: [u8]) -> Mask<4> {
  var mask = Mask<4>.empty()
  for number in numbers { mask = mask.union(Mask<4>.of(number)) }
  mask
}

test "masks agree with lists of numbers" (a: List<u8>, b: List<u8>) {
  (left, right) = (mask_of(a), mask_of(b))
  expect left.count() == Set.of(a).size
  expect left.intersection(right) == mask_of(a.filter(n => b.has(n)))
  expect left.without(right) == mask_of(a.filter(n => not b.has(n)))
  expect left.overlaps(right) == a.any(n => b.has(n))
  expect left.is_within(right) == a.all(n => b.has(n))
  expect left.lowest() == mask_of(a.sorted().first_items(1))
}

expect Mask<2>.of(130) == Mask<2>.of(2)
expect mask_of([1, 65, 130]).sketch() == 0b110
