// The ranges of bytes that the user names, such as 0x1f0, 0x100-0x10f or 256+16.

// The byte at `end` isn't in the range.
pub data Range { start: Size, end: Size } where start < end

pub fn Range.size(self) -> Size { @end - @start }

Range is Shown {
  fn text(self) -> Text {
    if @size() == 1 { "0x{@start.hex(1)}" } else { "0x{@start.hex(1)}-0x{(@end - 1).hex(1)}" }
  }
}

pub spec fn is_named(ranges: [Range], at: Int) -> Bool {
  any range in ranges { range.start <= at < range.end }
}

// Adds a byte to some ranges, as part of the last if it comes just after that.
pub fn add_byte(edit ranges: List<Range>, at: Size) {
  claim every other: Size {
    is_named(ranges, other) == (other == at or is_named(old ranges, other))
  }

  if ranges.last() is some(last) and last.end == at {
    ranges[ranges.size - 1] = Range { start: last.start, end: at + 1 }
  } else {
    ranges.push(Range { start: at, end: at + 1 })
  }
}

// Answers questions about rising positions in one pass over some ranges, which may overlap.
// `asked` is the latest position, and the ranges before `next` have ended by then.
pub type Cursor {
  pub readonly sorted: List<Range>,
  pub readonly asked: ProofOnly<Size> = proof_only(0),
  next: Size = 0,
}
  claim every k, range in @sorted {
    every i in 0..k { @sorted[i].start <= range.start }
  }
  claim @next <= @sorted.size and every i in 0..@next { @sorted[i].end <= @asked }

pub fn Cursor.new(ranges: [Range]) -> Cursor {
  claim result.asked == 0
  claim every at: Size { is_named(result.sorted, at) == is_named(ranges, at) }

  Cursor { sorted: ranges.sorted_by(range => range.start) }
}

// Returns the first byte from `at` on that's in one of the ranges.
pub fn Cursor.first_from(edit self, at: Size) -> Size? {
  proved require @asked <= at

  claim @sorted == old @sorted and @asked == at
  claim if result is some(first) { at <= first and is_named(@sorted, first) }
  claim every other: Size {
    if at <= other and is_named(@sorted, other) { result is some(first) and first <= other }
  }

  @asked = proof_only(at)
  while @next < @sorted.size and @sorted[@next].end <= at { @next += 1 }
  max((try @sorted.get(@next)).start, at)
}

pub fn Cursor.has(edit self, at: Size) -> Bool {
  proved require @asked <= at

  claim @sorted == old @sorted and @asked == at and result == is_named(@sorted, at)

  @first_from(at) == at
}

pub table Invalid | message: Str {
  malformed       | "expected POSITION, FIRST-LAST or FIRST+LENGTH, in decimal or in hex with 0x"
  leading_zero    | "write 0x before a hex number, and no 0 before a decimal one"
  empty           | "the range has no bytes"
  too_far         | "it's beyond the end of any image"
}

// The number that's written, in hex after 0x, or in decimal with no leading 0.
pub spec fn number_in(text: [u8]) -> Int? {
  if text.starts_with("0x") or text.starts_with("0X") { return text[2..].parse_digits(16) }
  if text.size > 1 and text[0] == '0' { none } else { text.parse_digits(10) }
}

// Whether the text is FIRST-LAST, FIRST+LENGTH or POSITION, for just this range's bytes.
pub spec fn spells(text: [u8], range: Range) -> Bool {
  if text.cut('-') is (first, some(last)) {
    number_in(first) == range.start and number_in(last) == range.end - 1
  } else if text.cut('+') is (first, some(length)) {
    number_in(first) == range.start and number_in(length) == range.end - range.start
  } else {
    number_in(text) == range.start and range.end == range.start + 1
  }
}

pub fn parse(text: Str) -> Range fails Invalid {
  claim never panics
  claim if succeeds { spells(text, result) }
  claim every range: Range {
    if spells(text, range) { succeeds and result == range }
  }

  if text.cut('-') is (first, some(last)) {
    return between(parse_number(first), parse_number(last) + 1)
  }

  (first, length) = text.cut('+')
  start = parse_number(first)
  between(start, start + if length is some(digits) { parse_number(digits) } else { 1 })
}

fn between(start: Size, end: Int) -> Range fails Invalid {
  if end <= start { fail :empty }
  Range { start, end: Size.of(end) else fail :too_far }
}

fn parse_number(text: Str) -> Size fails Invalid {
  claim if succeeds { number_in(text) == Int(result) }
  claim if number_in(text) is some(n) and n <= 1 << 56 { succeeds }

  hex = text.strip_prefix("0x") else text.strip_prefix("0X")
  radix = if hex is none { 10 } else { 16 }
  digits = hex else text
  if digits.is_empty() or digits.bytes.any(c => c.to_digit(radix) is none) { fail :malformed }

  // An offset that's copied from a hex dump, such as 00000100, would name the wrong byte.
  if hex is none and digits.size > 1 and digits[0] == '0' { fail :leading_zero }

  number = digits.parse_digits(radix) else fail :too_far
  Size.of(number) else fail :too_far
}
