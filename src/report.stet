// The result of a check, in words: a line for each exclusion, one for each run of blocks with the
// same result, any lines on where the changes are, and the verdict.
import ./blocks { Blocks }
import ./comparison { Comparison, Run }
import ./ledger { Exclusion }
import ./locator { Finding }
import ./ranges { Range }
import ./repair { Change }
import ./signature { Layout }
import ./suggestion { Suggestion }

pub fn describe(found: Comparison, findings: [Finding], suggested: Suggestion) -> Text {
  // Each exclusion and each run has one line. Findings and a suggestion only add lines of their
  // own, just before the verdict.
  claim result.bytes
    == found.exclusions.flat_map(exclusion => "{exclusion_line(found, exclusion)}\n".bytes)
      + found.runs.flat_map(run => "{run_line(found, run)}\n".bytes)
      + location_lines(found.layout, findings).bytes
      + no_room_lines(suggested.no_room).bytes
      + suggestion_line(suggested.ranges).bytes
      + "{verdict_line(found)}\n".bytes

  var text = ""
  for exclusion in found.exclusions { text.add("{exclusion_line(found, exclusion)}\n") }
  for run in found.runs { text.add("{run_line(found, run)}\n") }
  prove text.bytes
    == found.exclusions.flat_map(exclusion => "{exclusion_line(found, exclusion)}\n".bytes)
      + found.runs.flat_map(run => "{run_line(found, run)}\n".bytes)
  text.add(location_lines(found.layout, findings))
  text.add(no_room_lines(suggested.no_room))
  text.add(suggestion_line(suggested.ranges))
  text.add("{verdict_line(found)}\n")
  text
}

// A stream that's too long isn't read to its end, so its size isn't known.
pub fn describe_wrong_size(signed_size: Size, seen_size: Size) -> Text {
  if seen_size > signed_size {
    "DIFFERS: the image is longer than the signed one, which had {counted(signed_size, "byte")}\n"
  } else {
    "DIFFERS: the image has {counted(seen_size, "byte")}, and the signed one had {signed_size}\n"
  }
}

fn exclusion_line(found: Comparison, exclusion: Exclusion) -> Text {
  spec named = exclusion.range
  spec size = counted(named.size(), "byte")
  spec where_it_is = Blocks {
    first: named.start / found.layout.block_size,
    last: (named.end - 1) / found.layout.block_size,
  }

  claim result.starts_with(
    "ignored {named} ({size} in {where_it_is}): used {exclusion.sums_used} sum"
  )

  Exclusion { range, repeated_bytes, sums_used } = exclusion
  block_size = found.layout.block_size
  place = Blocks { first: range.start / block_size, last: (range.end - 1) / block_size }
  var line = "ignored {range} ({counted(range.size(), "byte")} in {place}): "
  line.add("used {counted(sums_used, "sum")}")

  if repeated_bytes > 0 {
    line.add(", {counted(repeated_bytes, "byte")} already ignored")
  }

  unpaid_bytes = range.size() - repeated_bytes - sums_used
  if unpaid_bytes > 0 { line.add(", none left for {counted(unpaid_bytes, "byte")}") }
  line
}

fn run_line(found: Comparison, run: Run) -> Text {
  spec last = run.blocks.last
  spec all_sums = counted(found.layout.sums_per_block, "sum")
  spec ending = if run.blocks.count() == 1 { "" } else { " in each" }
  spec word = match run.verdict {
    :agrees => if run.blocks.count() == 1 { "agrees" } else { "agree" }
    :differs => if run.blocks.count() == 1 { "differs" } else { "differ" }
    :unchecked => "unchecked"
  }

  claim result.starts_with(
    if run.blocks.count() == 1 { "block {last} (" } else { "blocks {run.blocks.first}-{last} (" }
  )
  claim result.ends_with("): {word}, {run.sums_left} of {all_sums} left{ending}")

  layout = found.layout
  bytes = Range {
    start: run.blocks.first * layout.block_size,
    end: min((run.blocks.last + 1) * layout.block_size, found.image_size),
  }

  verdict = match run.verdict {
    :agrees => if run.blocks.count() == 1 { "agrees" } else { "agree" }
    :differs => if run.blocks.count() == 1 { "differs" } else { "differ" }
    :unchecked => "unchecked"
  }

  sums_left = "{run.sums_left} of {counted(layout.sums_per_block, "sum")} left"
  in_each = if run.blocks.count() == 1 { "" } else { " in each" }
  "{run.blocks} ({bytes}): {verdict}, {sums_left}{in_each}"
}

fn location_lines(layout: Layout, findings: [Finding]) -> Text {
  claim if findings.is_empty() { result == "" }

  var text = ""
  for finding in findings {
    match finding {
      :located(block, changes) => text.add(changed_lines(layout, block, changes))
      :unlocated(blocks, at_least) => text.add("{unlocated_line(blocks, at_least)}\n")
    }
  }

  text
}

// There's a line for each run of neighbors.
fn changed_lines(layout: Layout, block: Size, changes: [Change]) -> Text {
  var runs = List<Range>()
  for change in changes {
    ranges.add_byte(edit runs, block * layout.block_size + change.position)
  }

  var text = "", done: Size = 0
  for run in runs {
    shown = changes[done..done + run.size()]
    was = shown.map(change => change.was.hex(2)).join(" ")
    now = shown.map(change => change.now.hex(2)).join(" ")
    text.add(
      "changed {run} ({counted(run.size(), "byte")} in block {block}): was {was}, now {now}\n"
    )
    done += run.size()
  }

  text
}

fn unlocated_line(blocks: Blocks, at_least: Size) -> Text {
  in_each = if blocks.count() == 1 { "" } else { " in each" }
  "not located in {blocks}: at least {counted(at_least, "byte")} changed{in_each}"
}

fn no_room_lines(no_room: [Blocks]) -> Text {
  claim if no_room.is_empty() { result == "" }

  var text = ""
  for blocks in no_room { text.add("no room for whole words in {blocks}\n") }
  text
}

fn suggestion_line(suggested: [Range]) -> Text {
  claim if suggested.is_empty() { result == "" }

  if suggested.is_empty() { return "" }
  "to ignore the located bytes, add: --ignore {suggested.map(range => "{range}").join(",")}\n"
}

fn verdict_line(found: Comparison) -> Text {
  claim result.starts_with(match found.verdict() {
    :agrees => "AGREES: "
    :differs => "DIFFERS: "
    :unchecked => "UNCHECKED: "
  })

  claim if found.verdict() == :agrees and found.fewest_sums_left() is some(promised) {
    result.starts_with("AGREES: any change to up to {promised} byte")
  }

  total = counted(found.layout.block_count(found.image_size), "block")
  unchecked = found.blocks_that(:unchecked)
  match found.verdict() {
    :agrees => {
      promised = found.fewest_sums_left() else return "AGREES: the image is empty"
      "AGREES: any change to up to {counted(promised, "byte")} of a block would have been caught"
        + if found.exclusions.is_empty() { "" } else { ", apart from ignored ones" }
    }
    :differs => "DIFFERS: changes found in {found.blocks_that(:differs)} of {total}"
      + if unchecked == 0 { "" } else { ", and no sums left in {unchecked}" }
    :unchecked =>
      "UNCHECKED: no sums left in {unchecked} of {total}, and no changes found elsewhere"
  }
}

fn counted(n: Int, noun: Str) -> Text {
  claim result == "{n} {noun}" or result == "{n} {noun}s"

  if n == 1 { "1 {noun}" } else { "{n} {noun}s" }
}
