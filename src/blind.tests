import sim

fn verdict(original: [u8], image: [u8], count: sums.Count, ignored: [Position]) -> Verdict {
  judge(sums.plain_sums(original, 0, count), sums.plain_sums(image, 0, count), ignored)
}

test "a serial number can be ignored, if all of it is named" {
  expect verdict("sn=0000;", "sn=0000;", 5, []) == :agrees
  expect verdict("sn=0000;", "sn=1234;", 5, []) == :differs
  expect verdict("sn=0000;", "sn=1234;", 5, [3, 4, 5, 6]) == :agrees
  expect verdict("sn=0000;", "sn=1234;", 5, [3, 4, 5]) == :differs
  expect verdict("sn=0000;", "sn=1234!", 5, [6, 4, 5, 3]) == :differs
}

test "a block with no sums left is unchecked, whether or not it changed" {
  expect verdict("abc", each("abc", "xyz"), each(1, 2), [0, 1]) == :unchecked
}

test "even a single sum notices two bytes that were swapped" {
  expect verdict("ab", "ba", 1, []) == :differs
}

test "ignored changes pass, and as many others as there are sums left are caught" (seed: u8) {
  // The changes are far apart, anywhere in the largest block.
  count = 1 + seed % 12
  var positions = Set<Position>()
  while positions.size < count { positions.add(Sim.below(max_block_size)) }
  places = positions.keys()
  ignored = places[..Sim.below(count)]

  signed = List.filled(count, Element(0))
  var seen = copy signed
  for changed, position in places {
    byte = u8(sim.one_of([1, 255, 1 + Sim.below(255)]))
    for j, sum in sums.plain_sums([byte], position, count) { seen[j] = field.add(seen[j], sum) }
    expect judge(signed, seen, ignored) == if changed < ignored.size { :agrees } else { :differs }
  }
}
