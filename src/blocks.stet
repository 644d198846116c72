// Neighboring blocks of an image, which the report puts on one line.

pub data Blocks { first: Size, last: Size } where first <= last

pub fn Blocks.one(block: Size) -> Blocks {
  claim result.first == block and result.last == block

  Blocks { first: block, last: block }
}

// The block that comes after them.
pub spec fn Blocks.end(self) -> Int { @last + 1 }

pub spec fn Blocks.has(self, block: Int) -> Bool { @first <= block < @end() }

pub fn Blocks.count(self) -> Int {
  claim @first + result == @end()

  @last - @first + 1
}

Blocks is Shown {
  fn text(self) -> Text {
    if @first == @last { "block {@first}" } else { "blocks {@first}-{@last}" }
  }
}

pub spec fn is_listed(list: [Blocks], block: Int) -> Bool {
  any blocks in list { blocks.has(block) }
}

// Adds a block to a list, as part of the last entry if that ends with it or just before it.
pub fn add(edit list: List<Blocks>, block: Size) {
  claim every other: Int {
    is_listed(list, other) == (other == block or is_listed(old list, other))
  }

  if list.last() is some(latest) and latest.last <= block <= latest.last + 1 {
    list[list.size - 1] = Blocks { first: latest.first, last: block }
  } else {
    list.push(Blocks.one(block))
  }
}
