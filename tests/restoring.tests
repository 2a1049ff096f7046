import hwpoison { FilePage, Kernel, Sharing, Signal }
import ./helpers { frame_at, task_with_data, warned_at_once, warned_on_touch }

test "a warned task restores its own page, and not its fork's" {
  var kernel = Kernel.new(2, page_size: 4)
  (parent, heap) = task_with_data(edit kernel, warned_at_once)
  child = kernel.fork(parent)
  _ = kernel.inject_failure(0)
  for signal in kernel.take_signals(parent) { kernel.restore(parent, signal.address, "anew") }
  expect kernel.read(parent, heap, 4) == "anew" and kernel.read(child, heap, 4) fails :data_lost(0)
}

test "only a restore through a shared mapping mends the file" {
  var kernel = Kernel.new(2, page_size: 3)
  file = kernel.create_file("old")
  task = kernel.spawn(warned_on_touch)
  other = kernel.map_file(task, file, :shared)
  kernel.write(task, other, "new")
  _ = kernel.inject_failure(0)

  sharing = each(Sharing.all)
  address = kernel.map_file(task, file, sharing)
  kernel.restore(task, address, "fix")
  expect kernel.read(task, address, 3) == "fix"
  if sharing is :shared {
    kernel.sync(file)
    expect kernel.read(task, other, 3) == "fix"
  } else {
    expect kernel.read(task, other, 3) fails :data_lost(0)
  }
}

test "a restore takes one whole page that's lost or unreadable" {
  var kernel = Kernel.new(1, page_size: 2)
  file = kernel.create_file("abcd")
  task = kernel.spawn()
  address = kernel.map_file(task, file, :shared)
  kernel.inject_disk_failure(FilePage { file, index: 0 })
  expect kernel.restore(task, address, each("", "x", "xyz")) fails :bad_size
  expect kernel.restore(task, address + 1, "xy") fails :bad_address
  expect kernel.restore(task, address + 2, "xy") fails :not_lost

  held = kernel.allocate_kernel_frame()
  expect kernel.restore(task, address, "xy") fails :out_of_memory
  kernel.free_kernel_frame(held)
  kernel.restore(task, address, "xy")
  kernel.sync(file)
  expect kernel.read(task, address, 4) == "xycd"
}

test "a signal stays queued after its page is restored" {
  var kernel = Kernel.new(8, page_size: 1)
  task = kernel.spawn(warned_at_once)
  heap = kernel.map_anonymous(task, 1)
  kernel.write(task, heap, "a")
  _ = kernel.inject_failure(frame_at(kernel, task, heap))
  kernel.restore(task, heap, "b")
  expect kernel.take_signals(task) == [Signal { incident: 0, address: heap }]
  expect kernel.restore(task, heap, "c") fails :not_lost
  expect kernel.read(task, heap, 1) == "b"
}
