test "neighbors are joined, and a block that's added again is listed once" {
  var list = List<Blocks>()
  for block in [0, 0, 2, 3, 3, 4, 6] { add(edit list, block) }
  expect list.map(blocks => "{blocks}") == ["block 0", "blocks 2-4", "block 6"]
}
