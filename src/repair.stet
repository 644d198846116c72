// Works out which of a block's bytes changed, and what they were.
import ./blind { Position }
import ./decoder { Term }
import ./field { Element }
import ./sums { max_block_size }

pub data Change { position: Position, was: u8, now: u8 }

// Returns the changes, in order, whose undoing makes a block agree, if there are no more of them
// than half its sums left. `seen` has the sums of `bytes`.
pub fn find(signed: [Element], seen: [Element], ignored: [Position], bytes: [u8]) -> List<Change>? {
  require seen.size == signed.size, ignored.size < signed.size, bytes.size <= max_block_size

  terms = try decoder.decode(blind.remaining_sums(signed, seen, ignored), bytes.size)
  ignored_points = ignored.map(position => field.point(position))
  var changes = List<Change>()
  for term in terms {
    if ignored.has(term.position) { return none }

    now = bytes[term.position]
    was = try u8.of(field.subtract(now, difference(term, ignored_points)))
    changes.push(Change { position: term.position, was, now })
  }

  changes
}

// What was added to a byte. The first sum weighs that by the byte's point, and canceling an ignored
// byte has scaled it by the difference of their two points.
fn difference(term: Term, ignored_points: [Element]) -> Element {
  point = field.point(term.position)
  var weight = point
  for other in ignored_points {
    weight = field.multiply(weight, field.subtract(point, other))
  }

  field.divide(term.amount, weight)
}
