import hwpoison { FileId, FilePage, Harm, Kernel, Policy, Sharing, TaskId }
import random
import ./helpers { cached_pages, counts, dies_at_once, frame_at, task_with_data, task_with_file }

test "the oldest unsaved page makes room, unless a clean one can" {
  var kernel = Kernel.new(2, page_size: 1)
  file = kernel.create_file("....")
  (task, address) = task_with_file(edit kernel, file)
  for index, byte in "abcd".bytes { kernel.write(task, address + index, [byte]) }
  expect cached_pages(kernel, file, 4) == [2, 3] and counts(kernel) == (2, 2)
  expect kernel.read(task, address, 1) == "a" and counts(kernel) == (1, 3)
  expect kernel.read(task, address + 1, 1) == "b" and counts(kernel) == (1, 3)
  expect cached_pages(kernel, file, 4) == [1, 3] and kernel.incidents.is_empty()
}

test "a second write doesn't keep a page in memory" {
  var kernel = Kernel.new(3, page_size: 2)
  file = kernel.create_file("........")
  (task, address) = task_with_file(edit kernel, file)
  for index in 0..3 { kernel.write(task, address + 2 * index, "a") }
  kernel.write(task, address + 1, "b")
  _ = kernel.read(task, address + 6, 1)
  expect cached_pages(kernel, file, 4) == [1, 2, 3] and kernel.disk_writes() == 1
  expect kernel.read(task, address, 2) == "ab"
}

test "a task's own memory is never saved" {
  var kernel = Kernel.new(2, page_size: 4)
  (task, _) = task_with_data(edit kernel)
  address = kernel.map_file(task, kernel.create_file("twopages"), :private)
  kernel.write(task, address, "T")
  expect kernel.read(task, address + 4, 1) fails :out_of_memory
  expect counts(kernel) == (0, 0)
  expect kernel.inject_weakness(each(0, 1)).decision == :watch
}

test "a private copy can take the frame of the unsaved page that it copies" {
  var kernel = Kernel.new(1, page_size: 4)
  file = kernel.create_file("text")
  (task, address) = task_with_file(edit kernel, file)
  kernel.write(task, address, "n")
  own = kernel.map_file(task, file, :private)
  kernel.write(task, own + 2, "s")
  expect kernel.read(task, own, 4) == "nest" and counts(kernel) == (0, 1)
  kernel.unmap(task, own)
  expect kernel.read(task, address, 4) == "next"
}

test "a page whose disk copy is bad is saved to make room for the kernel" {
  var kernel = Kernel.new(1, page_size: 4)
  file = kernel.create_file("text")
  (task, address) = task_with_file(edit kernel, file)
  _ = kernel.read(task, address, 1)
  kernel.inject_disk_failure(FilePage { file, index: 0 })
  kernel.free_kernel_frame(kernel.allocate_kernel_frame())
  expect kernel.read(task, address, 4) == "text" and counts(kernel) == (0, 1)
}

// Both frames hold changed pages, and the older, which both tasks use, has failed silently.
type Hazard { kernel: Kernel, file: FileId, writer: TaskId, reader: TaskId, address: Int }

fn Hazard.new() -> Hazard {
  var kernel = Kernel.new(2, page_size: 1)
  file = kernel.create_file("abc")
  (writer, address) = task_with_file(edit kernel, file)
  (reader, _) = task_with_file(edit kernel, file, dies_at_once)
  kernel.write(writer, address, "x")
  _ = kernel.read(reader, address, 1)
  kernel.write(writer, address + 1, "y")
  kernel.inject_silent_failure(frame_at(kernel, writer, address))
  Hazard { kernel, file, writer, reader, address }
}

test "a write-back that finds a destroyed frame is an incident, and room is still made" {
  Hazard { kernel: start, file, writer, address, .. } = Hazard.new()
  var kernel = copy start
  expect kernel.read(writer, address + 2, 1) == "c"
  expect kernel.incidents.map(incident => "{incident}") == [
    "#0 frame 0 (dirty_file, file 0 page 0) destroyed, found by a write-back: data lost; "
      + "task 0 deferred; task 1 ended",
  ]

  expect counts(kernel) == (0, 1) and kernel.usable_frames() == 1
  expect kernel.read(writer, address + 1, 1) == "y"
  expect kernel.sync(file) fails :data_lost(0)
  expect kernel.read(writer, address, 1) fails :data_lost(0)
}

test "a call whose task is ended in making room goes no further" {
  Hazard { kernel: start, file, writer, reader, address } = Hazard.new()
  var kernel = copy start
  match each("read", "write", "restore") {
    "read" => expect kernel.read(reader, address + 2, 1) fails :data_lost(0)
    "write" => {
      target = each(
        address + 2,
        kernel.map_anonymous(reader, 1),
        kernel.map_file(reader, file, :private) + each(1, 2),
      )
      expect kernel.write(reader, target, "z") fails :data_lost(0)
    }
    else => {
      kernel.inject_disk_failure(FilePage { file, index: 2 })
      target = kernel.map_file(reader, file, each(Sharing.all)) + 2
      expect kernel.restore(reader, target, "z") fails :data_lost(0)
    }
  }

  expect kernel.status(reader) == :killed(0) and kernel.incidents.size == 1
  expect kernel.incidents[0].victims == Map.of_pairs([(writer, Harm.deferred), (reader, :ended)])
  expect counts(kernel) == (1, 0) and cached_pages(kernel, file, 3) == [1]
}

test "a task can write its page if making room for a copy ends the fork that shared it" {
  frame_count = each(2, 3)
  var kernel = Kernel.new(frame_count, page_size: 4)
  (parent, heap) = task_with_data(edit kernel)
  child = kernel.fork(parent)
  kernel.set_policy(child, dies_at_once)
  address = kernel.map_file(child, kernel.create_file("twopages"), :shared)
  for index in 0..frame_count - 1 { kernel.write(child, address + 4 * index, "x") }
  kernel.inject_silent_failure(frame_at(kernel, child, address))

  kernel.write(parent, heap, "b")
  expect kernel.read(parent, heap, 4) == "bata" and kernel.status(child) == :killed(0)
  expect kernel.free_frames() == 0 and counts(kernel) == (frame_count - 2, 0)
}

test "no more room is made once a write-back leaves a task alone with the page that it was to copy" {
  var kernel = Kernel.new(3)
  (parent, heap) = task_with_data(edit kernel, dies_at_once)
  child = kernel.fork(parent)
  own = frame_at(kernel, parent, heap)
  is_parents_destroyed = each(true, false)
  files = [kernel.create_file("child's"), kernel.create_file("parent's")]
  for at, task in [child, parent] {
    address = kernel.map_file(task, files[at], :shared)
    kernel.write(task, address, "x")
    if task == child or is_parents_destroyed {
      kernel.inject_silent_failure(frame_at(kernel, task, address))
    }
  }

  kernel.write(parent, heap, "b")
  expect kernel.read(parent, heap, 4) == "bata" and kernel.frame_of(parent, heap) == own
  expect kernel.status(parent) == :running and kernel.status(child) == :killed(0)
  expect kernel.incidents.size == 1
  expect counts(kernel) == (1, 0) and cached_pages(kernel, files[1], 1) == [0]
}

test "a task that's left alone with its page writes it where it is, though a frame has come free" {
  var kernel = Kernel.new(3)
  (parent, heap) = task_with_data(edit kernel, dies_at_once)
  child = kernel.fork(parent)
  own = frame_at(kernel, parent, heap)
  kernel.write(child, kernel.map_anonymous(child, 1), "x")
  address = kernel.map_file(child, kernel.create_file("child's"), :shared)
  kernel.write(child, address, "x")
  kernel.inject_silent_failure(frame_at(kernel, child, address))

  kernel.write(parent, heap, "b")
  expect kernel.read(parent, heap, 4) == "bata" and kernel.frame_of(parent, heap) == own
  expect kernel.free_frames() == 1
}

test "a server that never syncs can use a file that's larger than its memory" {
  var kernel = Kernel.new(256), rng = random.new(1)
  var contents = List.filled(4096 * 4096, u8(0))
  (task, address) = task_with_file(edit kernel, kernel.create_file(contents))
  limit = each<Int?>(none, 32)
  kernel.set_unsaved_limit(limit)
  for _ in 0..10_000 {
    at = rng.below(4096) * 4096
    if rng.chance(0.3) {
      contents[at..][..16].copy_from(rng.bytes(16))
      kernel.write(task, address + at, contents[at..][..16])
    } else {
      expect kernel.read(task, address + at, 4096) == contents[at..][..4096]
    }

    expect kernel.unsaved_pages() <= (limit else 256)
  }
}

test "a read whose reload ends its task fails for the page that was lost, and not for the clean one" {
  var kernel = Kernel.new(3, page_size: 1)
  file = kernel.create_file("abc")
  (task, address) = task_with_file(edit kernel, file, dies_at_once)
  (other, _) = task_with_file(edit kernel, file, dies_at_once)
  for reader in [task, other] { _ = kernel.read(reader, address, 1) }
  kernel.write(task, address + 1, "xy")
  for index in 0..2 {
    kernel.inject_silent_failure(frame_at(kernel, task, address + index))
  }

  expect kernel.read(task, address, 1) fails :data_lost(1)
  expect kernel.incidents[0].decision == :reload and kernel.incidents[0].victims.is_empty()
  expect kernel.incidents[1].discovery == :write_back and kernel.status(task) == :killed(1)
  expect kernel.frame_of(other, address) == 2 and kernel.read(other, address, 1) == "a"
}
