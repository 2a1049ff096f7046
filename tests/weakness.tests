import hwpoison { Contents, FilePage, Kernel, Policy }
import ./helpers { cached_pages, counts, dies_at_once, frame_at, task_with_data, task_with_file }

test "a weakening page is copied away, and its forks still share it" {
  var kernel = Kernel.new(3)
  (parent, heap) = task_with_data(edit kernel, dies_at_once)
  child = kernel.fork(parent)

  incident = kernel.inject_weakness(0)
  expect "{incident}" == "#0 frame 0 (anonymous) weakening: copied away" and incident.mappings == 2
  expect kernel.frame_of(parent, heap) == 1 and kernel.frame_of(child, heap) == 1
  expect kernel.inject_failure(0).decision == :ignore and kernel.usable_frames() == 2

  kernel.write(child, heap, "b")
  expect kernel.read(parent, heap, 4) == "data" and kernel.read(child, heap, 4) == "bata"
}

test "a file's page is as clean or dirty after it's copied away as before" {
  var kernel = Kernel.new(3)
  file = kernel.create_file("old")
  task = kernel.spawn()
  address = kernel.map_file(task, file, :shared)
  _ = kernel.read(task, address, 1)
  change = each("nothing", "memory", "disk")
  if change == "memory" { kernel.write(task, address, "new") }
  if change == "disk" { kernel.inject_disk_failure(FilePage { file, index: 0 }) }

  first = kernel.inject_weakness(0)
  expect first.decision == :migrate
  expect kernel.read(task, address, 3) == if change == "memory" { "new" } else { "old" }
  expect kernel.inject_failure(frame_at(kernel, task, address)).contents == first.contents
}

test "a clean page is evicted to make room for a weakening page that has no other copy" {
  var kernel = Kernel.new(2, page_size: 4)
  task = kernel.spawn(dies_at_once)
  code = kernel.map_file(task, kernel.create_file("code"), :private)
  file = kernel.create_file("data")
  kind = each(Contents.anonymous, :dirty_file, :unbacked_file)
  address = kernel.map_file(task, file, if kind is :anonymous { :private } else { :shared })
  _ = kernel.read(task, address, 1)
  if kind is :unbacked_file {
    kernel.inject_disk_failure(FilePage { file, index: 0 })
  } else {
    kernel.write(task, address, "data")
  }

  _ = kernel.read(task, code, 1)
  expect kernel.free_frames() == 0
  incident = kernel.inject_weakness(frame_at(kernel, task, address))
  expect incident.contents == kind and incident.decision == :migrate
  expect kernel.frame_of(task, code) is none and kernel.read(task, address, 4) == "data"
}

test "a weakening page with nowhere to go stays in use, and is retired once it's freed" {
  var kernel = Kernel.new(1)
  (task, heap) = task_with_data(edit kernel, dies_at_once)
  expect kernel.inject_weakness(0).decision == :watch
  expect kernel.read(task, heap, 4) == "data" and kernel.usable_frames() == 1

  kernel.exit(task)
  expect "{kernel.incidents[1]}" == "#1 frame 0 (unused) weakening, found on release: retired"
  expect kernel.usable_frames() == 0 and kernel.allocate_kernel_frame() fails :out_of_memory
}

test "a weakening clean page with nowhere to go is dropped" {
  var kernel = Kernel.new(1)
  task = kernel.spawn(dies_at_once)
  _ = kernel.read(task, kernel.map_file(task, kernel.create_file("code"), :shared), 1)
  expect kernel.inject_weakness(0).decision == :drop
  expect kernel.status(task) == :running and kernel.is_retired(0)
}

test "the kernel's own weakening frame doesn't halt it" {
  var kernel = Kernel.new(2)
  frame = kernel.allocate_kernel_frame()
  expect kernel.inject_weakness(frame).decision == :watch and not kernel.is_halted
  kernel.free_kernel_frame(frame)
  expect kernel.is_retired(frame)
}

test "a page is written back to make room for a task's own weakening page" {
  var kernel = Kernel.new(2, page_size: 4)
  (task, heap) = task_with_data(edit kernel, dies_at_once)
  address = kernel.map_file(task, kernel.create_file("old"), :shared)
  kernel.write(task, address, "new")

  incident = kernel.inject_weakness(frame_at(kernel, task, heap))
  expect incident.decision == :migrate and incident.victims.is_empty()
  expect counts(kernel) == (0, 1) and kernel.usable_frames() == 1
  expect kernel.read(task, heap, 4) == "data"
  kernel.unmap(task, heap)
  expect kernel.read(task, address, 3) == "new"
}

test "the oldest unsaved page isn't written back to make room for itself, and stays the oldest" {
  var kernel = Kernel.new(3, page_size: 1)
  file = kernel.create_file("...")
  (task, address) = task_with_file(edit kernel, file)
  kernel.write(task, address, "abc")
  expect kernel.inject_weakness(frame_at(kernel, task, address)).decision == :migrate
  expect cached_pages(kernel, file, 3) == [0, 2] and counts(kernel) == (2, 1)
  expect kernel.read(task, address + 1, 1) == "b" and cached_pages(kernel, file, 3) == [1, 2]
  expect kernel.read(task, address, 3) == "abc"
}

test "a page whose users are all ended in making room for it is retired, with one record" {
  var kernel = Kernel.new(3, page_size: 4)
  (task, heap) = task_with_data(edit kernel, dies_at_once)
  address = kernel.map_file(task, kernel.create_file("twopages"), :shared)
  kernel.write(task, address, "TWOPAGES")
  child = kernel.fork(task)
  survives = each(true, false)
  kernel.set_policy(child, Policy { timing: :immediate, catches_signal: survives })
  kernel.inject_silent_failure(frame_at(kernel, task, address))

  incident = kernel.inject_weakness(0)
  expect incident.id == 0 and incident.contents == :anonymous and incident.victims.is_empty()
  expect kernel.incidents.size == 2 and kernel.incidents[1].discovery == :write_back
  expect kernel.status(task) == :killed(1) and kernel.is_retired(0) and kernel.usable_frames() == 1
  if survives {
    expect incident.decision == :migrate and incident.mappings == 1 and counts(kernel) == (0, 1)
    expect kernel.read(child, heap, 4) == "data"
  } else {
    expect incident.decision == :retire and incident.mappings == 0 and counts(kernel) == (1, 0)
  }
}

test "a weakening unsaved page with nowhere to go is saved and dropped" {
  var kernel = Kernel.new(2, page_size: 4)
  (task, heap) = task_with_data(edit kernel, dies_at_once)
  file = kernel.create_file("old")
  address = kernel.map_file(task, file, :shared)
  kind = each(Contents.dirty_file, :unbacked_file)
  kernel.write(task, address, "new")
  if kind is :unbacked_file {
    kernel.sync(file)
    kernel.inject_disk_failure(FilePage { file, index: 0 })
  }

  writes = kernel.disk_writes()
  incident = kernel.inject_weakness(frame_at(kernel, task, address))
  expect "{incident}"
    == "#0 frame 1 ({kind.name}, file 0 page 0) weakening: saved to disk and dropped"
  expect incident.decision == :save and incident.mappings == 1 and kernel.incidents.size == 1
  expect counts(kernel) == (0, writes + 1) and kernel.usable_frames() == 1
  expect kernel.read(task, address, 3) fails :out_of_memory
  kernel.unmap(task, heap)
  expect kernel.read(task, address, 3) == "new"
}

test "a clean page that's copied away becomes the newest" {
  var kernel = Kernel.new(3, page_size: 1)
  file = kernel.create_file("abc")
  (task, address) = task_with_file(edit kernel, file)
  _ = kernel.read(task, address, 2)
  _ = kernel.inject_weakness(frame_at(kernel, task, address))
  _ = kernel.read(task, address + 2, 1)
  expect cached_pages(kernel, file, 3) == [0, 2]
}
