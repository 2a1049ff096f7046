// Whatever a kernel has been through, its host memory follows what it holds. test/host_memory.sh
// measures whole processes, at full size.
import hwpoison { FilePage, Frame, Kernel, Policy, Sharing }
import random
import sim
import ./helpers { dies_at_once, frame_at, halt, task_with_data, warned_on_touch }

// A copy asks the host for as much as the original holds, including its maps' spare room.
fn host_bytes<T: Copy + Owned>(value: T) -> Int {
  var copies = List<T>()
  copies.reserve(1)
  sim.bytes_allocated(() => copies.push(copy value))
}

test "just the frames that have held data take a page of host memory" (seed: u32) {
  // All of this kernel's tables and records together are smaller than a page.
  page_size = 1 << 16
  var kernel = Kernel.new(200, page_size), rng = random.new(seed), used = Set<Frame>()
  file = kernel.create_file("one page")
  for _ in 0..3 {
    task = kernel.spawn(warned_on_touch)
    addresses = [
      kernel.map_anonymous(task, 1),
      kernel.map_anonymous(task, 1),
      kernel.map_file(task, file, Sharing.shared),
      kernel.map_file(task, file, Sharing.private),
    ]

    for _ in 0..20 {
      address = addresses[rng.below(addresses.size)]
      frame = Frame(u32(rng.below(if rng.chance(0.5) { 10 } else { 200 })))
      match rng.below(8) {
        0 => _ = kernel.inject_failure(frame)
        1 => _ = kernel.inject_weakness(frame)
        2 => kernel.inject_silent_failure(frame)
        3 => kernel.scrub()
        4 => _ = kernel.allocate_kernel_frame()
        5 => _ = kernel.read(task, address, 1) catch :data_lost(_) { [] }
        6 => kernel.write(task, address, "x") catch :data_lost(_) {}
        else => kernel.restore(task, address, List.filled(page_size, u8(1))) catch :not_lost {}
      }

      used.extend(addresses.filter_map(it => kernel.frame_of(task, it)))
      if kernel.cached_frame(FilePage { file, index: 0 }) is some(cached) { used.add(cached) }

      // The file's page on disk is the one extra.
      expect host_bytes(kernel) / page_size == used.size + 1
      if kernel.is_halted { break }
    }

    if not kernel.is_halted { halt(edit kernel) }
    kernel.reboot()
  }
}

// The ways that a page can leave a task's page table.
type Departure = unmapped | exited | evicted | lost | killed

test "pages that have gone take no host memory, however they went" (seed: u32) {
  departure = each(Departure.all)
  frame_count = 200
  var kernel = Kernel.new(frame_count, page_size: 1), rng = random.new(seed)

  // The tasks share a page that stays, and regions of a drawn size that fill the rest of memory.
  parent = kernel.spawn(if departure is :killed { dies_at_once } else { Policy {} })
  heap = kernel.map_anonymous(parent, 1)
  kernel.write(parent, heap, "x")
  bytes = rng.bytes([1, 10, frame_count - 1][rng.below(3)])
  var regions = List<Int>()
  for _ in 0..(frame_count - 1) / bytes.size {
    address = kernel.map_file(parent, kernel.create_file(bytes), :shared)
    kernel.write(parent, address, bytes)
    regions.push(address)
  }

  rng.shuffle(edit regions)
  alone = host_bytes(kernel)
  tasks = [parent] + List.filled_by(50 + rng.below(20), _ => kernel.fork(parent))
  kernel.set_policy(parent, Policy {})
  match departure {
    :unmapped => for task in tasks {
      for address in regions { kernel.unmap(task, address) }
    }
    :exited => for task in tasks[1..] { kernel.exit(task) }
    :evicted => for _ in 1..frame_count { _ = kernel.allocate_kernel_frame() }
    :lost | :killed => for address in regions {
      for at in 0..bytes.size {
        _ = kernel.inject_failure(frame_at(kernel, parent, address + at))
      }
    }
  }

  // Recovery and making room only visit a page's own users, so the rest is left to an access.
  if departure is :evicted | :lost | :killed {
    if rng.chance(0.5) {
      expect kernel.read(parent, heap, 1) == "x"
    } else {
      kernel.write(parent, heap, [])
    }
  }

  // Records are kept for good, and a task that's running still has its regions.
  running = tasks.count(task => kernel.status(task) is :running)
  regions_left = if departure is :unmapped { 0 } else { running * regions.size }
  pages_left = if departure is :exited { frame_count } else { running }
  extra = host_bytes(kernel) - host_bytes(kernel.incidents) - alone
  expect extra < 1000 * tasks.size + 100 * regions_left + 200 * (frame_count + pages_left)
}

test "a page's users keep their order when the room of old links is given back" {
  var kernel = Kernel.new(1)
  (parent, heap) = task_with_data(edit kernel)
  forks = List.filled_by(100, _ => kernel.fork(parent))
  for at, fork in forks {
    if at % 40 != 0 { kernel.exit(fork) }
  }

  expect kernel.inject_failure(frame_at(kernel, parent, heap)).victims.keys() == [0, 1, 41, 81]
}
