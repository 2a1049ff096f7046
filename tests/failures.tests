import hwpoison { Harm, Kernel, Signal }
import ./helpers { dies_at_once, frame_at, task_with_data, warned_at_once, warned_on_touch }

test "a free frame is retired once, and never handed out" {
  var kernel = Kernel.new(2)
  expect kernel.inject_failure(0).decision == :retire
  expect kernel.inject_failure(0).decision == :ignore
  expect kernel.usable_frames() == 1 and kernel.is_retired(0) and kernel.incidents.size == 2
  expect kernel.allocate_kernel_frame() == 1
  expect kernel.allocate_kernel_frame() fails :out_of_memory
  expect kernel.inject_failure(2) fails :no_such_frame
}

test "each user of a lost page suffers as its policy says, and nobody else does" {
  var kernel = Kernel.new(4)
  (bystander, other_heap) = task_with_data(edit kernel, dies_at_once)
  (late, heap) = task_with_data(edit kernel)
  early = kernel.fork(late)
  careful = kernel.fork(late)
  kernel.set_policy(early, dies_at_once)
  kernel.set_policy(careful, warned_at_once)

  incident = kernel.inject_failure(frame_at(kernel, late, heap))
  expect "{incident}"
    == "#0 frame 1 (anonymous) destroyed: data lost; "
      + "task 1 deferred; task 2 ended; task 3 warned"
  expect incident.mappings == 3
  expect kernel.status(early) == :killed(0) and kernel.status(late) == :running
  expect kernel.take_signals(careful) == [Signal { incident: 0, address: heap }]
  expect kernel.take_signals(careful).is_empty()
  expect kernel.read(bystander, other_heap, 4) == "data"

  expect kernel.read(late, heap, 1) fails :data_lost(0)
  expect kernel.status(late) == :killed(0) and kernel.incidents[0].victims[late] == :ended
  expect kernel.usable_frames() == 3 and kernel.free_frames() == 2
}

test "a task that never touches its lost page lives" {
  var kernel = Kernel.new(2)
  (task, heap) = task_with_data(edit kernel)
  _ = kernel.inject_failure(frame_at(kernel, task, heap))
  kernel.unmap(task, heap)
  kernel.exit(task)
  expect kernel.incidents[0].victims[task] == :deferred and kernel.free_frames() == 1
}

test "a lost page stays lost after a signal, a write or a fork" {
  var kernel = Kernel.new(2)
  (parent, heap) = task_with_data(edit kernel, warned_on_touch)
  _ = kernel.inject_failure(frame_at(kernel, parent, heap))
  expect kernel.write(parent, heap, "x") fails :data_lost(0)
  expect kernel.read(parent, heap, 1) fails :data_lost(0)
  child = kernel.fork(parent)
  expect kernel.read(child, heap, 1) fails :data_lost(0)
  expect kernel.incidents[0].victims == Map.of_pairs([(parent, Harm.warned), (child, :warned)])
}

test "a fork doesn't get the signals that are queued for its parent" {
  var kernel = Kernel.new(1)
  (parent, heap) = task_with_data(edit kernel, warned_at_once)
  _ = kernel.inject_failure(0)
  child = kernel.fork(parent)
  expect kernel.take_signals(child).is_empty()
  expect kernel.take_signals(parent) == [Signal { incident: 0, address: heap }]
}

test "losing the kernel's own memory halts the machine" {
  var kernel = Kernel.new(4)
  (task, heap) = task_with_data(edit kernel)
  kernel.exit(kernel.spawn())
  incident = kernel.inject_failure(kernel.allocate_kernel_frame())
  expect incident.decision == :halt and incident.victims == Map.of_pairs([(task, Harm.halted)])
  expect kernel.is_halted and kernel.status(task) == :halted(0) and kernel.usable_frames() == 3
  expect kernel.read(task, heap, 1) fails :halted
  expect kernel.spawn() fails :halted
  expect kernel.inject_failure(3) fails :halted
}

test "a frame that the kernel has freed no longer halts it" {
  var kernel = Kernel.new(1)
  frame = kernel.allocate_kernel_frame()
  kernel.free_kernel_frame(frame)
  expect kernel.free_kernel_frame(frame) fails :not_a_kernel_frame
  expect kernel.inject_failure(frame).decision == :retire
}

test "a new policy sends no signal for a page that's already lost" {
  var kernel = Kernel.new(8, page_size: 1)
  task = kernel.spawn()
  heap = kernel.map_anonymous(task, 1)
  kernel.write(task, heap, "a")
  _ = kernel.inject_failure(frame_at(kernel, task, heap))
  kernel.set_policy(task, dies_at_once)
  expect kernel.status(task) == :running
  kernel.set_policy(task, warned_at_once)
  expect kernel.take_signals(task).is_empty()

  expect kernel.read(task, heap, 1) fails :data_lost(0)
  expect kernel.take_signals(task).is_empty()
  expect "{kernel.incidents[0]}" == "#0 frame 0 (anonymous) destroyed: data lost; task 0 warned"
}
