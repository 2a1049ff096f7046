import hwpoison { Error, FilePage, Frame, Harm, Kernel, TaskId }
import ./helpers { cached_pages, counts, frame_at, halt, task_with_data, task_with_file }
import ./helpers { warned_on_touch }

fn halt_and_reboot(edit kernel: Kernel) {
  halt(edit kernel)
  kernel.reboot()
}

test "a reboot empties memory, and keeps what was saved" {
  var kernel = Kernel.new(8)
  file = kernel.create_file("old")
  (task, address) = task_with_file(edit kernel, file)
  kernel.write(task, address, "new")
  kernel.sync(file)
  kernel.write(task, kernel.map_anonymous(task, 1), "own")
  halt_and_reboot(edit kernel)
  expect not kernel.is_halted and kernel.usable_frames() == 7 and kernel.free_frames() == 7
  expect kernel.incidents.size == 1 and kernel.disk_writes() == 1
  expect cached_pages(kernel, file, 1).is_empty() and kernel.frame_of(task, address) is none

  (reader, view) = task_with_file(edit kernel, file)
  expect kernel.read(reader, view, 3) == "new"
}

test "the tasks don't come back, and new ones get new ids" {
  var kernel = Kernel.new(8)
  kernel.exit(kernel.spawn())
  (task, heap) = task_with_data(edit kernel)
  halt_and_reboot(edit kernel)
  expect kernel.status(0) == :exited and kernel.status(1) == :halted(0)
  expect kernel.read(task, heap, 1) fails :task_ended
  expect kernel.fork(task) fails :task_ended
  expect kernel.exit(task) fails :task_ended
  expect kernel.spawn() == TaskId(2)
}

test "only a halted machine can be rebooted" {
  var kernel = Kernel.new(8)
  task = kernel.spawn()
  heap = kernel.map_anonymous(task, 1)
  kernel.write(task, heap, "a")
  expect kernel.reboot() fails :not_halted
  expect kernel.read(task, heap, 1) == "a"

  halt(edit kernel)
  expect kernel.spawn() fails :halted
  kernel.reboot()
  expect kernel.reboot() fails :not_halted
  expect "{Error.not_halted}" == "the machine hasn't halted"
}

test "a reboot frees the kernel's own frames, and retires a watched one" {
  var kernel = Kernel.new(8)
  held = List.filled_by(3, _ => kernel.allocate_kernel_frame())
  _ = kernel.inject_weakness(held[0])
  _ = kernel.inject_failure(held[1])
  kernel.reboot()
  expect kernel.incidents.size == 3
  expect "{kernel.incidents[2]}" == "#2 frame 0 (unused) weakening, found on release: retired"
  expect kernel.usable_frames() == 6 and kernel.free_frames() == 6
  expect kernel.free_kernel_frame(held[2]) fails :not_a_kernel_frame
}

test "the limit and the count of disk writes outlast a reboot" {
  var kernel = Kernel.new(8)
  kernel.set_unsaved_limit(0)
  file = kernel.create_file(".")
  (first, address) = task_with_file(edit kernel, file)
  kernel.write(first, address, "a")
  expect kernel.disk_writes() == 1
  halt_and_reboot(edit kernel)

  (second, view) = task_with_file(edit kernel, file)
  expect kernel.read(second, view, 1) == "a"
  kernel.write(second, view, "b")
  expect counts(kernel) == (0, 2)
}

test "each halt names only the tasks that it stopped" {
  var kernel = Kernel.new(8)
  for _ in 0..2 {
    _ = kernel.spawn()
    halt_and_reboot(edit kernel)
  }

  expect kernel.incidents.map(it => it.victims.keys()) == [[TaskId(0)], [TaskId(1)]]
  expect kernel.usable_frames() == 6
}

test "a machine with no usable frames still reboots" {
  var kernel = Kernel.new(1)
  halt_and_reboot(edit kernel)
  expect not kernel.is_halted and kernel.usable_frames() == 0

  task = kernel.spawn()
  heap = kernel.map_anonymous(task, 1)
  expect kernel.read(task, heap, 2) == [0, 0]
  expect kernel.write(task, heap, "a") fails :out_of_memory
}

test "a page that was unsaved is lost in the halt, and its old version is never read" {
  var kernel = Kernel.new(8, page_size: 3)
  file = kernel.create_file("oldtoo")
  (writer, address) = task_with_file(edit kernel, file)
  _ = kernel.read(writer, address, 6)
  if each(true, false) {
    kernel.write(writer, address, "new")
  } else {
    kernel.inject_disk_failure(FilePage { file, index: 0 })
  }

  halt_and_reboot(edit kernel)
  expect counts(kernel) == (0, 0) and kernel.incidents.size == 1
  expect kernel.sync(file) fails :data_lost(0)

  (reader, view) = task_with_file(edit kernel, file)
  expect kernel.read(reader, view + 3, 3) == "too"
  expect kernel.read(reader, view, 3) fails :data_lost(0)
  expect kernel.status(reader) == :killed(0)
  expect kernel.incidents[0].victims == Map.of_pairs([(writer, Harm.halted), (reader, Harm.ended)])

  (mender, place) = task_with_file(edit kernel, file)
  kernel.restore(mender, place, "fix")
  kernel.sync(file)
  expect kernel.read(mender, place, 6) == "fixtoo"
}

test "each lost or unreadable page stays so, and names the incident that lost it" {
  var kernel = Kernel.new(8, page_size: 1)
  file = kernel.create_file("abcd")
  (first, address) = task_with_file(edit kernel, file)
  kernel.write(first, address, "AB")
  kernel.inject_disk_failure(FilePage { file, index: 3 })
  _ = kernel.inject_failure(frame_at(kernel, first, address))
  halt_and_reboot(edit kernel)
  (second, view) = task_with_file(edit kernel, file)
  kernel.write(second, view + 2, "C")
  halt_and_reboot(edit kernel)

  (reader, start) = task_with_file(edit kernel, file, warned_on_touch)
  expect kernel.read(reader, start, 1) fails :data_lost(0)
  expect kernel.read(reader, start + 1, 1) fails :data_lost(1)
  expect kernel.read(reader, start + 2, 1) fails :data_lost(2)
  expect kernel.read(reader, start + 3, 1) fails :disk_error
}

test "a reboot finds silent damage in the frames that it frees, and in no others" {
  var kernel = Kernel.new(8, page_size: 1)
  file = kernel.create_file("ab")
  (task, address) = task_with_file(edit kernel, file)
  _ = kernel.read(task, address, 2)
  kernel.write(task, address + 1, "B")
  kernel.write(task, kernel.map_anonymous(task, 1), "c")
  _ = kernel.fork(task)
  _ = kernel.allocate_kernel_frame()
  for frame in [7, 3, 2, 1, 0] { kernel.inject_silent_failure(Frame(u32(frame))) }
  halt_and_reboot(edit kernel)
  expect kernel.incidents[1..].map(it => "{it}") == List.filled_by(4, frame => {
    "#{frame + 1} frame {frame} (unused) destroyed, found on release: retired"
  })

  expect kernel.usable_frames() == 3 and kernel.free_frames() == 3

  (reader, view) = task_with_file(edit kernel, file)
  expect kernel.read(reader, view, 1) == "a"
  expect kernel.read(reader, view + 1, 1) fails :data_lost(0)
}

test "a machine that halts partway through a scrub blames that halt" {
  var kernel = Kernel.new(8, page_size: 1)
  file = kernel.create_file("a")
  held = List.filled_by(3, _ => kernel.allocate_kernel_frame())
  (task, address) = task_with_file(edit kernel, file)
  kernel.write(task, address, "A")
  _ = kernel.inject_weakness(held[0])
  kernel.inject_silent_failure(held[1])
  kernel.inject_silent_failure(held[2])
  kernel.scrub()
  kernel.reboot()
  expect kernel.incidents.map(it => it.decision.name)
    == ["watch", "watch", "halt", "retire", "retire"]
  expect kernel.sync(file) fails :data_lost(2)

  kernel.scrub()
  expect not kernel.is_halted and kernel.incidents.size == 5
}
