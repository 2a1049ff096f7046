import hwpoison { Error, FilePage, Harm, Kernel, Sharing }
import ./helpers { dies_at_once, frame_at, task_with_data, task_with_file }
import ./helpers { warned_at_once, warned_on_touch }

test "a clean page is reloaded, and its users never notice" {
  var kernel = Kernel.new(2)
  parent = kernel.spawn(dies_at_once)
  address = kernel.map_file(parent, kernel.create_file("code"), each(Sharing.all))
  _ = kernel.read(parent, address, 1)
  child = kernel.fork(parent)

  incident = kernel.inject_failure(0)
  expect "{incident}" == "#0 frame 0 (clean_file, file 0 page 0) destroyed: reloaded from disk"
  expect incident.mappings == 2 and kernel.frame_of(child, address) == 1
  expect kernel.read(each(parent, child), address, 4) == "code"
}

test "a reload evicts another clean page if memory is full" {
  var kernel = Kernel.new(2, page_size: 1)
  task = kernel.spawn(dies_at_once)
  address = kernel.map_file(task, kernel.create_file("ab"), :shared)
  _ = kernel.read(task, address, 2)
  expect kernel.inject_failure(frame_at(kernel, task, address + each(0, 1))).decision == :reload
  expect kernel.read(task, address, 2) == "ab"
}

test "a clean page costs no life even when there's no room to reload it" {
  var kernel = Kernel.new(2)
  (hog, _) = task_with_data(edit kernel)
  task = kernel.spawn(dies_at_once)
  address = kernel.map_file(task, kernel.create_file("code"), :private)
  _ = kernel.read(task, address, 1)

  incident = kernel.inject_failure(frame_at(kernel, task, address))
  expect incident.decision == :drop and incident.mappings == 1 and incident.victims.is_empty()
  expect kernel.read(task, address, 4) fails :out_of_memory
  kernel.exit(hog)
  expect kernel.read(task, address, 4) == "code"
}

test "a lost change is never replaced by the older version on disk" {
  var kernel = Kernel.new(4, page_size: 3)
  file = kernel.create_file("oldold")
  writer = kernel.spawn()
  address = kernel.map_file(writer, file, :shared)
  kernel.write(writer, address, "newnew")
  frame = frame_at(kernel, writer, address)
  kernel.exit(writer)
  expect kernel.inject_failure(frame).victims.is_empty()
  expect kernel.sync(file) fails :data_lost(0)
  expect kernel.sync(file) fails :data_lost(0)

  latecomer = kernel.spawn(warned_on_touch)
  view = kernel.map_file(latecomer, file, each(Sharing.all))
  expect kernel.read(latecomer, view, 1) fails :data_lost(0)
  expect kernel.write(latecomer, view, "x") fails :data_lost(0)
  expect kernel.incidents[0].victims == Map.of_pairs([(latecomer, Harm.warned)])

  // The failed sync still saved the second page.
  expect kernel.inject_failure(1).decision == :reload
  expect kernel.read(latecomer, view + 3, 3) == "new"
}

test "a task that maps a lost page twice is one victim, and hears of both addresses" {
  var kernel = Kernel.new(2)
  file = kernel.create_file("old")
  policy = each(dies_at_once, warned_at_once)
  task = kernel.spawn(policy)
  addresses = [kernel.map_file(task, file, :shared), kernel.map_file(task, file, :shared)]
  for address in addresses { kernel.write(task, address, "new") }

  incident = kernel.inject_failure(0)
  expect incident.mappings == 2 and incident.victims.size == 1
  if policy.catches_signal {
    expect kernel.take_signals(task).map(signal => signal.address) == addresses
  } else {
    expect kernel.status(task) == :killed(0)
  }
}

test "a page whose disk copy is bad can't be reloaded, until a sync rewrites it" {
  var kernel = Kernel.new(2)
  file = kernel.create_file("code")
  task = kernel.spawn(dies_at_once)
  address = kernel.map_file(task, file, :private)
  _ = kernel.read(task, address, 1)
  kernel.inject_disk_failure(FilePage { file, index: 0 })

  if each(true, false) {
    kernel.sync(file)
    expect kernel.inject_failure(0).decision == :reload and kernel.read(task, address, 4) == "code"
  } else {
    expect kernel.inject_failure(0).contents == :unbacked_file and kernel.status(task) == :killed(0)
  }
}

test "a bad disk copy of a page that isn't cached gives an error, and no signal" {
  var kernel = Kernel.new(1)
  file = kernel.create_file("code")
  task = kernel.spawn(dies_at_once)
  address = kernel.map_file(task, file, :shared)
  expect kernel.inject_disk_failure(FilePage { file, index: 1 }) fails :no_such_page
  kernel.inject_disk_failure(FilePage { file, index: 0 })
  expect kernel.read(task, address, 1) fails :disk_error
  expect kernel.status(task) == :running
}

test "each page of each file has its own copy on disk" {
  var kernel = Kernel.new(8, page_size: 2)
  task = kernel.spawn(dies_at_once)
  files = ["a0a1", "b0b1", "c0c1"].map(contents => kernel.create_file(contents))
  addresses = files.map(file => kernel.map_file(task, file, :shared))
  kernel.write(task, addresses[1] + 2, "B")
  kernel.sync(files[1])
  kernel.inject_disk_failure(FilePage { file: files[2], index: 0 })

  incident = kernel.inject_failure(frame_at(kernel, task, addresses[1] + 2))
  expect "{incident}" == "#0 frame 0 (clean_file, file 1 page 1) destroyed: reloaded from disk"
  expect kernel.read(task, addresses[0], 4) == "a0a1"
  expect kernel.read(task, addresses[1], 4) == "b0B1"
  expect kernel.read(task, addresses[2], 2) fails :disk_error
  expect kernel.read(task, addresses[2] + 2, 2) == "c1"
}

test "a sync reports the lost page that comes first in the file" {
  var kernel = Kernel.new(3, page_size: 1)
  file = kernel.create_file("abc")
  task = kernel.spawn()
  address = kernel.map_file(task, file, :shared)
  kernel.write(task, address, "xyz")
  order = each([0, 1, 2], [2, 0, 1], [2, 1, 0])
  for index in order {
    _ = kernel.inject_failure(frame_at(kernel, task, address + index))
  }

  expect kernel.sync(file) fails :data_lost(id) and Int(id) == order.find(0)
}

test "a page that's unreadable on disk fails no sync, and has no record" {
  var kernel = Kernel.new(8, page_size: 1)
  file = kernel.create_file("ab")
  kernel.inject_disk_failure(FilePage { file, index: 1 })
  (task, address) = task_with_file(edit kernel, file)
  kernel.write(task, address, "x")
  kernel.sync(file)
  expect kernel.disk_writes() == 1 and kernel.lost_pages(file) == [1]
  expect kernel.incidents.is_empty()

  expect kernel.read(task, address + 1, 1) fails :disk_error
  expect "{Error.disk_error}" == "the page can't be read from disk"
  expect kernel.status(task) == :running
}

test "a private mapping shares a file's changes and losses, except in the pages that it has written" {
  var kernel = Kernel.new(8, page_size: 1)
  file = kernel.create_file("ab")
  reader = kernel.spawn(warned_on_touch)
  view = kernel.map_file(reader, file, :private)
  kernel.write(reader, view, "p")
  (writer, address) = task_with_file(edit kernel, file)
  kernel.write(writer, address, "xy")
  expect kernel.read(reader, view, 2) == "py"

  for index in 0..2 {
    _ = kernel.inject_failure(frame_at(kernel, writer, address + index))
  }

  expect kernel.incidents.map(it => it.victims.keys()) == [[writer], [writer, reader]]
  expect kernel.incidents.all(it => it.victims.all((_, harm) => harm is :deferred))
  expect kernel.read(reader, view, 1) == "p"
  expect kernel.read(reader, view + 1, 1) fails :data_lost(1)
}

test "a clean page is dropped if the machine's only frame fails, and can't be read again" {
  var kernel = Kernel.new(1, page_size: 1)
  (task, address) = task_with_file(edit kernel, kernel.create_file("a"))
  _ = kernel.read(task, address, 1)
  for _ in 0..2 { _ = kernel.inject_failure(0) }
  expect kernel.incidents.map(it => "{it}") == [
    "#0 frame 0 (clean_file, file 0 page 0) destroyed: dropped, to be reloaded on the next touch",
    "#1 frame 0 (retired) destroyed: ignored",
  ]

  expect kernel.read(task, address, 1) fails :out_of_memory
  expect "{Error.out_of_memory}" == "no frame is free, and no clean page can be evicted"
}
