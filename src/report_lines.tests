// Picks apart the report that a command printed, going only by its text, as its reader would.
import server/scenarios { CommandResult }
import ./ranges

pub table Kind | start: Str {
  result       | "block"
  changed      | "changed "
  unlocated    | "not located in "
  no_room      | "no room for whole words in "
  suggestion   | "to ignore the located bytes, add: "
}

// The report's lines of one kind, without the words that they all start with.
pub fn lines_of(report: CommandResult, kind: Kind) -> List<Text> {
  report.stdout.lines().filter_map(line => copy try line.strip_prefix(kind.start))
}

pub fn without(report: CommandResult, kinds: [Kind]) -> CommandResult {
  others = report.stdout.lines().filter(line => not kinds.any(kind => line.starts_with(kind.start)))
  CommandResult { ..report, stdout: others.map(line => "{line}\n").join("") }
}

// A block's verdict, which is "agree", "differ" or "unchecked", and its sums left.
pub fn result_of(report: CommandResult, block: Int) -> (Text, Text) {
  for line in lines_of(report, :result) {
    [numbers, _, verdict, left, ..] = line.trim_prefix("s").words().list() else continue
    (first, last) = numbers.cut('-')
    if first.to_int() is some(low)
        and (last else first).to_int() is some(high)
        and low <= block <= high {
      return (verdict.trim_suffix(",").trim_suffix("s"), left)
    }
  }

  panic("the report has no line for block {block}")
}

pub fn is_located(report: CommandResult, block: Int) -> Bool {
  lines_of(report, :changed).any(line => line.contains(" in block {block}): was "))
}

pub fn located_bytes(report: CommandResult) -> List<Int> {
  lines_of(report, :changed).flat_map(line => bytes_of(line.cut(' ').0))
}

// The suggested option, as in "--ignore 0x1,0x3", or "" if there's none.
pub fn suggested_option(report: CommandResult) -> Text { lines_of(report, :suggestion).join(" ") }

pub fn suggested_bytes(report: CommandResult) -> List<Int> {
  list = suggested_option(report).strip_prefix("--ignore ") else return []
  list.split(',').list().flat_map(range => bytes_of(range))
}

fn bytes_of(text: Str) -> List<Int> {
  range = ranges.parse(text)
  List.filled_by(range.size(), i => range.start + i)
}
