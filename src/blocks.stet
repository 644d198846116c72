// Neighboring blocks of an image, which the report puts on one line.

pub data Blocks { first: Size, last: Size } where first <= last

pub fn Blocks.one(block: Size) -> Blocks { Blocks { first: block, last: block } }

// The block that comes after them.
pub spec fn Blocks.end(self) -> Int { @last + 1 }

pub spec fn Blocks.has(self, block: Int) -> Bool { @first <= block < @end() }

pub fn Blocks.count(self) -> Int {
  claim @first + result == @end()

  @last - @first + 1
}

Blocks is Shown {
  fn text(self) -> Text {
    if @first == @last { "block {@first}" } else { "blocks {@first}-{@last}" }
  }
}
