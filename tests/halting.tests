import hwpoison { FilePage, Kernel, Policy }
import ./helpers { halt, task_with_data }

test "after a halt, every call that would change the kernel is refused" {
  var kernel = Kernel.new(4, page_size: 4)
  (task, heap) = task_with_data(edit kernel)
  file = kernel.create_file("text")
  held = kernel.allocate_kernel_frame()
  halt(edit kernel)
  var buffer = [u8(0); 4]

  expect kernel.spawn() fails :halted
  expect kernel.fork(task) fails :halted
  expect kernel.exit(task) fails :halted
  expect kernel.set_policy(task, Policy {}) fails :halted
  expect kernel.take_signals(task) fails :halted
  expect kernel.map_anonymous(task, 1) fails :halted
  expect kernel.map_file(task, file, :shared) fails :halted
  expect kernel.unmap(task, heap) fails :halted
  expect kernel.read(task, heap, 4) fails :halted
  expect kernel.read_into(task, heap, edit buffer) fails :halted
  expect kernel.write(task, heap, "more") fails :halted
  expect kernel.restore(task, heap, each("anew", "too long")) fails :halted
  expect kernel.create_file("more") fails :halted
  expect kernel.sync(file) fails :halted
  expect kernel.set_unsaved_limit(each<Int?>(none, 0, -1)) fails :halted
  expect kernel.allocate_kernel_frame() fails :halted
  expect kernel.free_kernel_frame(held) fails :halted
  expect kernel.inject_failure(3) fails :halted
  expect kernel.inject_weakness(3) fails :halted
  expect kernel.inject_silent_failure(3) fails :halted
  expect kernel.inject_disk_failure(FilePage { file, index: 0 }) fails :halted
  expect kernel.scrub() fails :halted
  expect kernel.incidents.size == 1 and kernel.free_frames() == 1
}
