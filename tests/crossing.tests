// Accesses that start in a good page and run into one that can't be had.
import hwpoison { Error, FilePage, Kernel, Policy, Sharing }
import ./helpers { dies_at_once, frame_at, warned_at_once, warned_on_touch }

type Access = read | read_into | write

test "an access that crosses into a lost page fails there, and goes no further" {
  var kernel = Kernel.new(4, page_size: 2)
  task = kernel.spawn(each(warned_at_once, warned_on_touch))
  start = if each(true, false) {
    kernel.map_anonymous(task, 4)
  } else {
    kernel.map_file(task, kernel.create_file("oldoldol"), each(Sharing.all))
  }

  kernel.write(task, start, "aabbccdd")
  lost = each(2, 4)
  frame = frame_at(kernel, task, start + lost)
  if each(true, false) {
    _ = kernel.inject_failure(frame)
  } else {
    kernel.inject_silent_failure(frame)
  }

  var buffer = [u8('?'); 7]
  access = each(Access.all)
  match access {
    :read => expect kernel.read(task, start + 1, 7) fails :data_lost(0)
    :read_into => {
      expect kernel.read_into(task, start + 1, edit buffer) fails :data_lost(0)
      expect buffer == if lost == 2 { "a??????" } else { "abb????" }
    }
    :write => expect kernel.write(task, start + 1, "1234567") fails :data_lost(0)
  }

  expect kernel.incidents[0].victims[task] == :warned
  expect kernel.read(task, start, lost) == (if access is :write { "a123" } else { "aabb" })[..lost]
  expect kernel.read(task, start + lost, 1) fails :data_lost(0)
  expect kernel.read(task, start + 6, 2) == "dd"
}

test "a task that doesn't catch the signal is ended by the lost page that it runs into" {
  var kernel = Kernel.new(2, page_size: 2)
  task = kernel.spawn(each(Policy {}, dies_at_once))
  heap = kernel.map_anonymous(task, 2)
  kernel.write(task, heap, "aabb")
  kernel.inject_silent_failure(frame_at(kernel, task, heap + 2))
  if each(true, false) {
    expect kernel.read(task, heap, 3) fails :data_lost(0)
  } else {
    expect kernel.write(task, heap, "xyz") fails :data_lost(0)
  }

  expect kernel.status(task) == :killed(0) and kernel.free_frames() == 1
}

test "an access also fails at a later page that's unreadable or has no room" {
  var kernel = Kernel.new(1, page_size: 1)
  file = kernel.create_file("ab")
  task = kernel.spawn(dies_at_once)
  sharing = each(Sharing.all)
  address = kernel.map_file(task, file, sharing)
  kernel.write(task, address, "x")
  expected = each(Error.disk_error, Error.out_of_memory)
  if expected is :disk_error { kernel.inject_disk_failure(FilePage { file, index: 1 }) }

  // A shared page can always be written back to make room.
  if sharing is :shared and expected is :out_of_memory {
    expect kernel.read(task, address, 2) == "xb"
    kernel.write(task, address, "yz")
    expect kernel.read(task, address, 2) == "yz"
    return
  }

  expect kernel.read(task, address, 2) fails error and error == expected
  expect kernel.write(task, address, "yz") fails refusal and refusal == expected
  expect kernel.read(task, address, 1) == "y"
}

test "a page that was never written leaves none of the caller's bytes in the buffer" {
  var kernel = Kernel.new(1, page_size: 2)
  task = kernel.spawn()
  heap = kernel.map_anonymous(task, 3)
  kernel.write(task, heap + 2, "hi")
  var buffer = [u8('?'); 5]
  kernel.read_into(task, heap + 1, edit buffer)
  expect buffer == "\0hi\0\0"
}
