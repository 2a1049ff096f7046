import hwpoison { FileId, FilePage, Kernel }
import ./helpers { frame_at, halt, task_with_file }

test "a file can be mended after a reboot, by restoring just the pages that are listed" {
  var kernel = Kernel.new(8)
  file = kernel.create_file(List.filled(4 * 4096, u8(1)))
  (task, address) = task_with_file(edit kernel, file)
  for index in [3, 1] { kernel.write(task, address + index * 4096, "x") }
  _ = kernel.read(task, address, 1)
  kernel.inject_disk_failure(FilePage { file, index: 2 })
  expect kernel.lost_pages(file) == [2]

  halt(edit kernel)
  expect kernel.is_halted and kernel.lost_pages(file) == [2]
  kernel.reboot()
  expect kernel.lost_pages(file) == [1, 2, 3]

  (mender, view) = task_with_file(edit kernel, file)
  for index in kernel.lost_pages(file) {
    kernel.restore(mender, view + index * 4096, List.filled(4096, u8(2)))
  }

  expect kernel.lost_pages(file).is_empty()
  kernel.sync(file)
}

test "silent damage is listed once it's found, and a private restore doesn't mend it" {
  var kernel = Kernel.new(8)
  file = kernel.create_file("old")
  (task, address) = task_with_file(edit kernel, file)
  kernel.write(task, address, "new")
  kernel.inject_silent_failure(frame_at(kernel, task, address))
  expect kernel.lost_pages(file).is_empty() and kernel.incidents.is_empty()
  expect kernel.sync(file) fails :data_lost(0)
  expect kernel.lost_pages(file) == [0]

  other = kernel.spawn()
  kernel.restore(other, kernel.map_file(other, file, :private), List.filled(4096, u8(2)))
  expect kernel.lost_pages(file) == [0]
}

test "it only fails for a file that doesn't exist, even on a halted machine" {
  var kernel = Kernel.new(8)
  empty = kernel.create_file("")
  if each(false, true) { halt(edit kernel) }
  expect kernel.lost_pages(empty).is_empty()
  expect kernel.lost_pages(FileId(each(-1, 1))) fails :no_such_file
}
