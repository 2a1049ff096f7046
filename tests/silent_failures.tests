import hwpoison { Kernel, Policy, Sharing, Signal }
import ./helpers { dies_at_once, frame_at, task_with_data, task_with_file }
import ./helpers { warned_at_once, warned_on_touch }

test "the task that trips over silent damage gets no data, whatever its policy" {
  var kernel = Kernel.new(3)
  policy = each(Policy {}, dies_at_once, warned_at_once, warned_on_touch)
  (task, heap) = task_with_data(edit kernel, policy)
  sibling = kernel.fork(task)
  kernel.set_policy(sibling, dies_at_once)
  kernel.inject_silent_failure(0)
  expect kernel.incidents.is_empty() and kernel.usable_frames() == 3

  if each(true, false) {
    expect kernel.read(task, heap, 1) fails :data_lost(0)
  } else {
    expect kernel.write(task, heap, "x") fails :data_lost(0)
  }

  expect kernel.incidents[0].discovery == :touch(task) and kernel.status(sibling) == :killed(0)
  expect kernel.incidents[0].victims[task] == if policy.catches_signal { :warned } else { :ended }
  expect kernel.usable_frames() == 2 and kernel.free_frames() == 2
}

test "the record names the task that found the damage, and not another of the page's users" {
  var kernel = Kernel.new(1)
  (parent, heap) = task_with_data(edit kernel, warned_on_touch)
  finder = each([parent, kernel.fork(parent), kernel.fork(parent)])
  kernel.inject_silent_failure(0)
  expect kernel.read(finder, heap, 1) fails :data_lost(0)
  expect kernel.incidents[0].discovery == :touch(finder)
}

test "a task that finds silent damage on its first touch of a page gets its immediate signal" {
  var kernel = Kernel.new(8)
  file = kernel.create_file("old")
  (writer, address) = task_with_file(edit kernel, file)
  finder = kernel.spawn(warned_at_once)
  view = kernel.map_file(finder, file, each(Sharing.all))
  kernel.write(writer, address, "new")
  kernel.inject_silent_failure(frame_at(kernel, writer, address))

  if each(true, false) {
    expect kernel.read(finder, view, 1) fails :data_lost(0)
  } else {
    expect kernel.write(finder, view + 2048, "x") fails :data_lost(0)
  }

  expect kernel.take_signals(finder) == [Signal { incident: 0, address: view }]
  expect kernel.incidents.size == 1 and kernel.incidents[0].mappings == 1
  expect "{kernel.incidents[0]}"
    == "#0 frame 0 (dirty_file, file 0 page 0) destroyed, "
      + "found by task 1: data lost; task 0 deferred; task 1 warned"

  // Once the loss is known, a touch queues nothing.
  for (task, page) in [(finder, view), task_with_file(edit kernel, file, warned_at_once)] {
    expect kernel.read(task, page, 1) fails :data_lost(0)
    expect kernel.take_signals(task).is_empty()
  }
}

test "a task that finds silent damage through a second mapping gets a signal for each" {
  var kernel = Kernel.new(8)
  file = kernel.create_file("old")
  (task, first) = task_with_file(edit kernel, file, warned_at_once)
  second = kernel.map_file(task, file, :shared)
  kernel.write(task, first, "new")
  if each(false, true) { _ = kernel.read(task, second, 1) }
  kernel.inject_silent_failure(frame_at(kernel, task, first))
  expect kernel.read(task, second, 1) fails :data_lost(0)
  expect kernel.take_signals(task).map(signal => signal.address) == [first, second]
}

test "a write to a silently damaged clean page reloads it first" {
  var kernel = Kernel.new(2)
  file = kernel.create_file("code")
  first = kernel.spawn(dies_at_once)
  mapped = kernel.map_file(first, file, each(Sharing.all))
  _ = kernel.read(first, mapped, 1)
  kernel.inject_silent_failure(0)

  // The second mapping isn't in the page table yet, so it reaches the frame through the cache.
  address = each(mapped, kernel.map_file(first, file, :private))
  kernel.write(first, address, "m")
  expect kernel.read(first, address, 4) == "mode" and kernel.incidents[0].decision == :reload
}

test "a sync doesn't write silent damage to disk" {
  var kernel = Kernel.new(2)
  file = kernel.create_file("old")
  task = kernel.spawn()
  address = kernel.map_file(task, file, :shared)
  kernel.write(task, address, "new")
  kernel.inject_silent_failure(0)
  expect kernel.sync(file) fails :data_lost(0)
  expect kernel.incidents[0].discovery == :sync
    and kernel.read(task, address, 1) fails :data_lost(0)
}

test "a weakening page that's already destroyed isn't copied" {
  var kernel = Kernel.new(2)
  _ = task_with_data(edit kernel)
  kernel.inject_silent_failure(0)
  incident = kernel.inject_weakness(0)
  expect incident.damage == :destroyed and incident.decision == :signal
}

test "a page isn't moved into a frame that's silently damaged" {
  var kernel = Kernel.new(3)
  (task, heap) = task_with_data(edit kernel)
  kernel.inject_silent_failure(1)
  expect kernel.inject_weakness(0).decision == :migrate
  expect "{kernel.incidents[1]}" == "#1 frame 1 (unused) destroyed, found on allocation: retired"
  expect kernel.frame_of(task, heap) == 2 and kernel.read(task, heap, 4) == "data"
}

test "a scrub finds silent damage, and moves a weakening page once there's room" {
  var kernel = Kernel.new(3)
  (task, heap) = task_with_data(edit kernel)
  spares = [kernel.allocate_kernel_frame(), kernel.allocate_kernel_frame()]
  expect kernel.inject_weakness(0).decision == :watch
  for frame in spares { kernel.free_kernel_frame(frame) }
  kernel.inject_silent_failure(1)

  kernel.scrub()
  kernel.scrub()
  expect kernel.incidents.map(incident => incident.decision.name) == ["watch", "migrate", "retire"]
  expect kernel.read(task, heap, 4) == "data" and kernel.usable_frames() == 1
}

test "a scrub stops when it halts the machine" {
  var kernel = Kernel.new(2)
  kernel.inject_silent_failure(kernel.allocate_kernel_frame())
  kernel.inject_silent_failure(1)
  kernel.scrub()
  expect kernel.is_halted and kernel.incidents.size == 1
}

test "a destroyed kernel frame halts the machine if it's reported as weak, but not if it's freed" {
  var kernel = Kernel.new(8, page_size: 1)
  freed = kernel.allocate_kernel_frame()
  kernel.inject_silent_failure(freed)
  kernel.free_kernel_frame(freed)
  expect not kernel.is_halted
  expect "{kernel.incidents[0]}" == "#0 frame 0 (unused) destroyed, found on release: retired"

  held = kernel.allocate_kernel_frame()
  kernel.inject_silent_failure(held)
  expect "{kernel.inject_weakness(held)}" == "#1 frame 1 (kernel) destroyed: machine halted"
  expect kernel.is_halted and kernel.usable_frames() == 6
}
