import sim

fn sums_of(terms: [Term], count: Size) -> List<Element> {
  List.filled_by(count, j => {
    var sum: Element = 0
    for term in terms {
      sum = field.add(sum, field.multiply(term.amount, field.point(term.position * j)))
    }

    sum
  })
}

fn any_terms(count: Size, end: Size) -> List<Term> {
  var positions = Set<Position>()
  while positions.size < count { positions.add(Sim.below(end)) }

  positions.keys().sorted().map(position => Term {
    position,
    amount: Element(sim.one_of([1, field.prime - 1, 1 + Sim.below(field.prime - 1)])),
  })
}

test "as many terms as half the sums are found, and no more" (seed: u8) {
  count = 1 + seed % 20
  end = count + Sim.below(300)
  terms = any_terms(Sim.below(count / 2 + 1), end)
  expect decode(sums_of(terms, count), end) == terms
  expect decode(sums_of(any_terms(count / 2 + 1, end), count | 1), end) is none
}

test "a term is found at any position, but not from the end on" {
  terms = [Term { position: each(0..200), amount: 7 }]
  expect decode(sums_of(terms, 2), terms[0].position + each(1, 100)) == terms
  expect decode(sums_of(terms, 2), terms[0].position) is none
}

// The recurrence then grows by more than one at a time.
test "terms that cancel in the first sum are found" {
  terms = [Term { position: 3, amount: 5 }, Term { position: 9, amount: field.prime - 5 }]
  expect sums_of(terms, 1) == [0]
  expect decode(sums_of(terms, each(4, 5, 9)), 10) == terms
}

test "sums that no few terms give are refused" {
  expect decode([1], 10) is none
  expect decode([0, 0, 0, 1], 10) is none
  expect decode([1, 0, 0, 0], 10) is none  // The root is 0, which is no position's point.
  expect decode([1, 2, 3, 4], 10) is none  // The root 1 is there twice.
}
