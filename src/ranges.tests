test "each way to write a range" {
  expect parse("0") == Range { start: 0, end: 1 }
  expect parse(each("496", "0x1f0", "0X01F0")) == Range { start: 496, end: 497 }
  expect parse(each("256-271", "0x100-0x10f", "256+16", "0x100+0x10"))
    == Range { start: 256, end: 272 }
}

test "mistakes are refused" {
  for text in ["", "0x", "1f", "-1", "1-", "+1", "1+", "1-2-3", "1+2-3", "1..3", " 1", "é"] {
    expect parse(text) fails :malformed
  }

  expect parse(each("00000100", "1-010")) fails :leading_zero
  expect parse(each("5-4", "5+0")) fails :empty
  expect parse(
    each("99999999999999999999", "0x7fffffffffffffff", "1+0x100000000000000")
  ) fails :too_far
}

test "a range that's printed can be read back" (range: Range) { expect parse("{range}") == range }

test "a cursor finds the next byte, in ranges that overlap and aren't in order" (
  spans: List<(u8, u8)>,
  places: List<u8>,
) {
  named = spans.map(((start, more)) => Range { start, end: Int(start) + 1 + more % 20 })
  var cursor = Cursor(named)
  for at in places.sorted() {
    later = named.filter(range => range.end > at).map(range => max(range.start, Size(at)))
    expect cursor.first_from(at) == later.min()
    expect cursor.has(at) == named.any(range => range.start <= at < range.end)
  }
}
