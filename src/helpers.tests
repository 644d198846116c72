// Helpers for the tests of several modules.
import sim
import ./ranges { Range }

// Draws a range inside an image. Most are short.
pub fn any_range(image_size: Size) -> Range {
  start = Sim.below(image_size)
  Range { start, end: min(start + 1 + Sim.below(sim.one_of([1, 3, 30])), image_size) }
}

// The first and last of each run of neighbors, among some rising numbers.
pub fn runs_of(numbers: [Int]) -> List<(Int, Int)> {
  firsts = numbers.filter(n => not numbers.has(n - 1))
  lasts = numbers.filter(n => not numbers.has(n + 1))
  List.filled_by(firsts.size, i => (firsts[i], lasts[i]))
}

// Turns drawn numbers into positions in an image of this size.
pub fn inside(drawn: [u8], size: Size) -> List<Int> { drawn.map(n => Int(n) % size) }

// The same, but a position may also be just past the end, which `check` refuses.
pub fn inside_or_just_past(drawn: [u8], size: Size) -> List<Int> { inside(drawn, size + 1) }
