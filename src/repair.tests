import sim

fn found(original: [u8], image: [u8], count: sums.Count, ignored: [Position]) -> List<Change>? {
  find(sums.plain_sums(original, 0, count), sums.plain_sums(image, 0, count), ignored, image)
}

test "half as many changes as there are sums left are found" {
  expect found("sn=00;", "sn=42;", 4, [])
    == [Change { position: 3, was: '0', now: '4' }, Change { position: 4, was: '0', now: '2' }]

  expect found("sn=00;", "sn=42;", 3, []) is none
  expect found("sn=00;", "sn=42;", 3, [4]) == [Change { position: 3, was: '0', now: '4' }]
  expect found("sn=00;", "sn=42;", 2, [4]) is none
}

test "any value can become any other" {
  was = u8(each(0, 1, 128, 255))
  now = u8(each(0..256))
  if now != was {
    expect found([7, was], [7, now], 2, []) == [Change { position: 1, was, now }]
  }
}

test "just the changes are found, whatever happened to the ignored bytes" (seed: u8) {
  count = 1 + seed % 24
  original = List.filled_by(count + Sim.below(40), _ => u8(Sim.below(256)))
  var image = copy original, others = List.filled_by(original.size, at => Position(at))
  var ignored = List<Position>(), expected = List<Change>()
  for _ in 0..Sim.below(count) {
    position = others.swap_remove(Sim.below(others.size))
    image[position] ^= u8(sim.one_of([0, Sim.below(256)]))
    ignored.push(position)
  }

  most = (count - ignored.size) / 2
  for _ in 0..sim.one_of([most, Sim.below(most + 1)]) {
    position = others.swap_remove(Sim.below(others.size))
    image[position] ^= u8(1 + Sim.below(255))
    expected.push(Change { position, was: original[position], now: image[position] })
  }

  expect found(original, image, count, ignored) == expected.sorted_by(change => change.position)
}

// The sums of a block in which one byte, which needn't be in it, is larger by any amount.
fn sums_with(bytes: [u8], count: sums.Count, position: Position, extra: Int) -> List<Element> {
  amount = Element(extra.floor_mod(field.prime))
  plain = sums.plain_sums(bytes, 0, count)
  List.filled_by(count, j => {
    field.add(plain[j], field.multiply(amount, field.point(position * (j + 1))))
  })
}

// This tries every value for every byte, so it's only for 2 or 3 sums left, which can locate one.
fn found_by_trying(
  signed: [Element],
  image: [u8],
  count: sums.Count,
  ignored: [Position],
) -> List<Change>? {
  for position, now in image {
    for was in 0..256 {
      if was == now or ignored.has(position) { continue }
      if blind.judge(signed, sums_with(image, count, position, was - now), ignored) == :agrees {
        return [Change { position, was: u8(was), now }]
      }
    }
  }

  none
}

test "an old value has to be a byte, and has to be inside the block" {
  image: List<u8> = [0, 100, 255]
  ignored: List<Position> = if each(false, true) { [0] } else { [] }
  signed = sums_with(image, 3, each(1..5), each(-256, -255, -101, -100, 1, 155, 156))
  expect find(signed, sums.plain_sums(image, 0, 3), ignored, image)
    == found_by_trying(signed, image, 3, ignored)
}

// Such sums look like those of a change to the ignored byte, even after it's been canceled.
test "an ignored byte is never blamed" {
  point = field.point(1)
  seen: List<Element> = [0, 1, field.add(point, point)]
  expect decoder.decode(blind.remaining_sums([0, 0, 0], seen, [1]), 3)
    == [Term { position: 1, amount: 1 }]
  expect find([0, 0, 0], seen, [1], "abc") is none
}
