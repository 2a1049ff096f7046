import hwpoison { Kernel }

test "a task reads back what it wrote, across pages" {
  var kernel = Kernel.new(4, page_size: 4)
  task = kernel.spawn()
  heap = kernel.map_anonymous(task, 3)
  kernel.write(task, heap + 3, "hello!")
  expect kernel.read(task, heap + 2, 8) == "\0hello!\0"
  expect kernel.free_frames() == 1
}

test "a page takes no frame until it's written, however large its region is" {
  var kernel = Kernel.new(1)
  task = kernel.spawn()
  heap = kernel.map_anonymous(task, 1 << 50)
  expect kernel.read(task, heap + (1 << 61), 2) == [0, 0] and kernel.free_frames() == 1
  kernel.write(task, heap + (1 << 61), "a")
  expect kernel.write(task, heap, "b") fails :out_of_memory
}

test "a task that exits frees its frames, and the next owner sees none of its data" {
  var kernel = Kernel.new(1, page_size: 4)
  first = kernel.spawn()
  kernel.write(first, kernel.map_anonymous(first, 1), "mine")
  kernel.exit(first)
  expect kernel.status(first) == :exited and kernel.exit(first) fails :task_ended

  second = kernel.spawn()
  heap = kernel.map_anonymous(second, 1)
  kernel.write(second, heap, "a")
  expect kernel.read(second, heap, 4) == "a\0\0\0"
}

test "an access that leaves its region is refused, and changes nothing" {
  var kernel = Kernel.new(4, page_size: 4)
  task = kernel.spawn()
  heap = kernel.map_anonymous(task, 1)
  _ = kernel.map_anonymous(task, 1)
  address = each(Int.min_value(), -1, 0, heap - 1, heap + 3, heap + 4, Int.max_value())
  expect kernel.write(task, address, "ab") fails :bad_address
  expect kernel.read(task, heap, 1 << 50) fails :bad_address
  expect kernel.free_frames() == 4
}

test "a bad size or task is refused" {
  var kernel = Kernel.new(1)
  task = kernel.spawn()
  expect kernel.map_anonymous(task, each(-1, 0, 1 << 51, Int.max_value())) fails :bad_size
  expect kernel.map_anonymous(task + 1, 1) fails :no_such_task
}

test "a fork shares its parent's page until one of them writes it" {
  var kernel = Kernel.new(2, page_size: 4)
  parent = kernel.spawn()
  heap = kernel.map_anonymous(parent, 1)
  kernel.write(parent, heap, "same")
  child = kernel.fork(parent)
  expect kernel.frame_of(child, heap) == kernel.frame_of(parent, heap)

  (writer, other) = each((parent, child), (child, parent))
  kernel.write(writer, heap, "g")
  expect kernel.read(writer, heap, 4) == "game" and kernel.read(other, heap, 4) == "same"

  // The other is now the page's only user, so it needs no copy.
  kernel.write(other, heap, "n")
  expect kernel.read(other, heap, 4) == "name"
}

test "a frame is freed when its last user unmaps it" {
  var kernel = Kernel.new(2)
  parent = kernel.spawn()
  heap = kernel.map_anonymous(parent, each(1, 1 << 40))
  stack = kernel.map_anonymous(parent, 1)
  kernel.write(parent, heap, "a")
  kernel.write(parent, stack, "b")
  child = kernel.fork(parent)

  expect kernel.unmap(parent, heap + 1) fails :bad_address
  kernel.unmap(parent, heap)
  expect kernel.read(parent, heap, 1) fails :bad_address
  expect kernel.free_frames() == 0 and kernel.read(child, heap, 1) == "a"
  kernel.unmap(child, heap)
  expect kernel.free_frames() == 1 and kernel.read(child, stack, 1) == "b"
}
