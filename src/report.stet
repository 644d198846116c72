// The result of a check, in words: a line for each exclusion, one for each run of blocks with the
// same result, and the verdict.
import ./comparison { Comparison, Run }
import ./ledger { Exclusion }
import ./ranges { Range }

pub fn describe(result: Comparison) -> Text {
  var text = ""
  for exclusion in result.exclusions { text.add("{exclusion_line(result, exclusion)}\n") }
  for run in result.runs { text.add("{run_line(result, run)}\n") }
  text.add("{verdict_line(result)}\n")
  text
}

// A stream that's too long isn't read to its end, so its size isn't known.
pub fn describe_wrong_size(signed_size: Size, seen_size: Size) -> Text {
  if seen_size > signed_size {
    "DIFFERS: the image is longer than the signed one, which had {counted(signed_size, "byte")}\n"
  } else {
    "DIFFERS: the image has {counted(seen_size, "byte")}, and the signed one had {signed_size}\n"
  }
}

fn exclusion_line(result: Comparison, exclusion: Exclusion) -> Text {
  Exclusion { range, repeated_bytes, sums_used } = exclusion
  block_size = result.layout.block_size
  place = blocks(range.start / block_size, (range.end - 1) / block_size)
  var line = "ignored {range} ({counted(range.size(), "byte")} in {place}): "
  line.add("used {counted(sums_used, "sum")}")

  if repeated_bytes > 0 {
    line.add(", {counted(repeated_bytes, "byte")} already ignored")
  }

  unpaid_bytes = range.size() - repeated_bytes - sums_used
  if unpaid_bytes > 0 { line.add(", none left for {counted(unpaid_bytes, "byte")}") }
  line
}

fn run_line(result: Comparison, run: Run) -> Text {
  layout = result.layout
  end_block = run.first_block + run.block_count
  bytes = Range {
    start: run.first_block * layout.block_size,
    end: min(end_block * layout.block_size, result.image_size),
  }

  verdict = match run.verdict {
    :agrees => if run.block_count == 1 { "agrees" } else { "agree" }
    :differs => if run.block_count == 1 { "differs" } else { "differ" }
    :unchecked => "unchecked"
  }

  sums_left = "{run.sums_left} of {counted(layout.sums_per_block, "sum")} left"
  in_each = if run.block_count == 1 { "" } else { " in each" }
  "{blocks(run.first_block, end_block - 1)} ({bytes}): {verdict}, {sums_left}{in_each}"
}

fn verdict_line(result: Comparison) -> Text {
  total = counted(result.layout.block_count(result.image_size), "block")
  unchecked = result.blocks_that(:unchecked)
  match result.verdict() {
    :agrees => {
      promised = result.fewest_sums_left() else return "AGREES: the image is empty"
      "AGREES: any change to up to {counted(promised, "byte")} of a block would have been caught"
        + if result.exclusions.is_empty() { "" } else { ", apart from ignored ones" }
    }
    :differs => "DIFFERS: changes found in {result.blocks_that(:differs)} of {total}"
      + if unchecked == 0 { "" } else { ", and no sums left in {unchecked}" }
    :unchecked =>
      "UNCHECKED: no sums left in {unchecked} of {total}, and no changes found elsewhere"
  }
}

fn blocks(first: Int, last: Int) -> Text {
  if first == last { "block {first}" } else { "blocks {first}-{last}" }
}

fn counted(n: Int, noun: Str) -> Text {
  if n == 1 { "1 {noun}" } else { "{n} {noun}s" }
}
