test "a weak frame can still be copied" {
  var ram = Ram.new(3, 4)
  ram.clear(0)
  ram.write(1, 0, "data")
  ram.weaken(1)
  ram.copy_page(1, 2)
  expect ram.health_of(1) == :weak and ram.health_of(2) == :sound
  expect ram.page(2) == "data" and ram.page(0) == [0, 0, 0, 0]
}

test "a destroyed frame loses its bytes for good, and its neighbors keep theirs" {
  var ram = Ram.new(3, 1)
  for frame in [Frame(0), Frame(1), Frame(2)] { ram.clear(frame) }
  ram.destroy(1)
  ram.destroy(1)
  ram.weaken(1)
  expect ram.is_broken(1) and [0, 1, 2].map(index => ram.cells.page(index)[0]) == [0, 0xff, 0]
}
