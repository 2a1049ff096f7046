import hwpoison { FilePage, Kernel, Sharing }
import ./helpers { cached_pages, counts, task_with_file }

test "a write to a shared mapping reaches other tasks, and one to a private mapping doesn't" {
  var kernel = Kernel.new(4, page_size: 4)
  file = kernel.create_file("hello")
  writer = kernel.spawn()
  reader = kernel.spawn()
  sharing = each(Sharing.all)
  written = kernel.map_file(writer, file, sharing)
  seen = kernel.map_file(reader, file, :shared)
  expect kernel.read(reader, seen, 8) == "hello\0\0\0"

  kernel.write(writer, written, "j")
  expect kernel.read(writer, written, 5) == "jello"
  expect kernel.read(reader, seen, 5) == if sharing is :shared { "jello" } else { "hello" }
}

test "the oldest clean page is evicted to make room, and comes back when it's touched" {
  var kernel = Kernel.new(2, page_size: 1)
  file = kernel.create_file("abc")
  task = kernel.spawn()
  address = kernel.map_file(task, file, :shared)
  expect kernel.read(task, address, 3) == "abc"
  expect kernel.cached_frame(FilePage { file, index: 0 }) is none
  expect kernel.frame_of(task, address) is none and kernel.read(task, address, 3) == "abc"
}

test "a dirty page is saved before it's evicted" {
  var kernel = Kernel.new(1, page_size: 1)
  file = kernel.create_file("ab")
  task = kernel.spawn()
  address = kernel.map_file(task, file, :shared)
  kernel.write(task, address, "x")
  if each(true, false) { kernel.sync(file) }
  expect kernel.read(task, address + 1, 1) == "b" and kernel.read(task, address, 1) == "x"
  expect counts(kernel) == (0, 1)
}

test "a private copy can take the frame of the page that it copies" {
  var kernel = Kernel.new(1, page_size: 4)
  task = kernel.spawn()
  address = kernel.map_file(task, kernel.create_file("text"), :private)
  expect kernel.read(task, address, 4) == "text"
  kernel.write(task, address, "n")
  expect kernel.read(task, address, 4) == "next"
}

test "an empty or unknown file can't be mapped" {
  var kernel = Kernel.new(1)
  task = kernel.spawn()
  empty = kernel.create_file("")
  expect kernel.map_file(task, empty, :shared) fails :bad_size
  expect kernel.map_file(task, empty + each(-1, 1), :shared) fails :no_such_file
}

test "a file's page counts as unsaved, once, while it's only in memory" {
  var kernel = Kernel.new(8, page_size: 1)
  file = kernel.create_file("abcd")
  task = kernel.spawn()
  address = kernel.map_file(task, file, :shared)
  kernel.write(task, kernel.map_file(task, file, :private), "own")
  _ = kernel.read(task, address, 3)
  expect counts(kernel) == (0, 0)

  kernel.write(task, address, "x")
  kernel.write(task, address, "yz")
  expect counts(kernel) == (2, 0)

  // The first two are unsaved already, and the last isn't in memory.
  for index in 0..4 { kernel.inject_disk_failure(FilePage { file, index }) }
  expect counts(kernel) == (3, 0)

  kernel.sync(file)
  kernel.sync(file)
  expect counts(kernel) == (0, 3)
}

test "reading a clean page again doesn't keep it in memory" {
  var kernel = Kernel.new(2, page_size: 1)
  file = kernel.create_file("abc")
  (task, address) = task_with_file(edit kernel, file)
  for index in [0, 1, 0, 2] { _ = kernel.read(task, address + index, 1) }
  expect cached_pages(kernel, file, 3) == [1, 2]
}
