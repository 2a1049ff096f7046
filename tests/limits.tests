import hwpoison { FilePage, Kernel, Policy, Signal }
import ./helpers { cached_pages, counts, dies_at_once, frame_at, task_with_file, warned_at_once }

test "setting a limit saves the oldest pages, which stay in memory" {
  var kernel = Kernel.new(16, page_size: 1)
  file = kernel.create_file(".....")
  (task, address) = task_with_file(edit kernel, file)
  for index, byte in "abcde".bytes { kernel.write(task, address + index, [byte]) }
  expect counts(kernel) == (5, 0)

  kernel.set_unsaved_limit(2)
  expect counts(kernel) == (2, 3) and cached_pages(kernel, file, 5) == [0, 1, 2, 3, 4]
  saved = kernel.inject_failure(frame_at(kernel, task, address))
  expect saved.decision == :reload and saved.victims.is_empty()
  expect kernel.read(task, address, 1) == "a"
  expect kernel.inject_failure(frame_at(kernel, task, address + 4)).decision == :signal
  expect counts(kernel) == (1, 3)
}

test "a limit of 0 leaves nothing unsaved, until it's lifted" {
  var kernel = Kernel.new(16, page_size: 1)
  file = kernel.create_file("...")
  (task, address) = task_with_file(edit kernel, file)
  kernel.set_unsaved_limit(0)
  kernel.write(task, address, "abc")
  expect counts(kernel) == (0, 3)

  kernel.inject_disk_failure(FilePage { file, index: 0 })
  expect counts(kernel) == (0, 4)
  expect kernel.inject_failure(frame_at(kernel, task, address)).decision == :reload
  expect kernel.read(task, address, 3) == "abc"

  kernel.set_unsaved_limit(none)
  kernel.write(task, address + 1, "B")
  expect counts(kernel) == (1, 4)
}

test "a limit covers every file, and a negative one is refused" {
  var kernel = Kernel.new(16, page_size: 1)
  kernel.set_unsaved_limit(1)
  expect kernel.set_unsaved_limit(each(-1, Int.min_value())) fails :bad_size
  for _ in 0..3 {
    (task, address) = task_with_file(edit kernel, kernel.create_file("."))
    kernel.write(task, address, "a")
  }

  expect counts(kernel) == (1, 2)
}

test "a page keeps its age through writes, moves and disk failures" {
  var kernel = Kernel.new(16, page_size: 1)
  file = kernel.create_file("..")
  (task, address) = task_with_file(edit kernel, file)
  oldest = FilePage { file, index: 0 }
  _ = kernel.read(task, address, 1)
  if each(true, false) {
    kernel.write(task, address, "a")
  } else {
    kernel.inject_disk_failure(oldest)
  }

  kernel.write(task, address + 1, "b")
  match each("write", "move", "spoil") {
    "write" => kernel.write(task, address, "A")
    "move" => _ = kernel.inject_weakness(frame_at(kernel, task, address))
    else => kernel.inject_disk_failure(oldest)
  }

  kernel.set_unsaved_limit(1)
  expect kernel.inject_failure(frame_at(kernel, task, address)).contents == :clean_file
  expect kernel.inject_failure(frame_at(kernel, task, address + 1)).contents == :dirty_file
}

test "a write that fails partway has met the limit" {
  var kernel = Kernel.new(16, page_size: 1)
  file = kernel.create_file("...")
  (task, address) = task_with_file(edit kernel, file)
  kernel.set_unsaved_limit(1)
  kernel.inject_disk_failure(FilePage { file, index: 2 })
  expect kernel.write(task, address, "abc") fails :disk_error
  expect counts(kernel) == (1, 1)

  kernel.restore(task, address + 2, "c")
  expect counts(kernel) == (1, 2)
}

test "a write-back saves nothing from a destroyed frame, and the limit is still met" {
  var kernel = Kernel.new(16, page_size: 1)
  file = kernel.create_file("...")
  (task, address) = task_with_file(edit kernel, file, warned_at_once)
  kernel.write(task, address, "abc")
  kernel.inject_silent_failure(frame_at(kernel, task, address))
  kernel.set_unsaved_limit(1)

  expect kernel.incidents.map(incident => "{incident}") == [
    "#0 frame 0 (dirty_file, file 0 page 0) destroyed, found by a write-back: data lost; task 0 warned",
  ]
  expect counts(kernel) == (1, 1) and kernel.is_retired(0)
  expect kernel.take_signals(task) == [Signal { incident: 0, address }]
  expect kernel.read(task, address, 1) fails :data_lost(0)
}

test "a disk failure can bring a destroyed frame to light" {
  var kernel = Kernel.new(16, page_size: 1)
  file = kernel.create_file(".")
  (task, address) = task_with_file(edit kernel, file, dies_at_once)
  kernel.set_unsaved_limit(0)
  _ = kernel.read(task, address, 1)
  kernel.inject_silent_failure(0)
  kernel.inject_disk_failure(FilePage { file, index: 0 })
  expect kernel.incidents[0].contents == :unbacked_file and kernel.status(task) == :killed(0)
  expect counts(kernel) == (0, 0)
}

test "a call whose task is ended in meeting the limit goes no further, and its bytes stay" {
  var kernel = Kernel.new(16, page_size: 1)
  file = kernel.create_file("...")
  (task, address) = task_with_file(edit kernel, file, dies_at_once)
  kernel.set_unsaved_limit(1)
  kernel.write(task, address, "a")
  kernel.inject_silent_failure(0)
  if each(true, false) {
    expect kernel.write(task, address + 1, each("b", "bc")) fails :data_lost(0)
  } else {
    kernel.inject_disk_failure(FilePage { file, index: 1 })
    expect kernel.restore(task, address + 1, "b") fails :data_lost(0)
  }

  expect kernel.status(task) == :killed(0) and counts(kernel) == (1, 0)
  (reader, view) = task_with_file(edit kernel, file)
  expect kernel.read(reader, view + 1, 2) == "b."
}

test "a task that outlives such a loss finishes its write" {
  var kernel = Kernel.new(16, page_size: 1)
  policy = each(Policy {}, warned_at_once)
  (task, address) = task_with_file(edit kernel, kernel.create_file("..."), policy)
  kernel.set_unsaved_limit(1)
  kernel.write(task, address, "a")
  kernel.inject_silent_failure(0)
  kernel.write(task, address + 1, "bc")
  expect kernel.read(task, address + 1, 2) == "bc" and counts(kernel) == (1, 1)
  expect kernel.incidents[0].victims[task]
    == if policy.catches_signal { :warned } else { :deferred }
}
