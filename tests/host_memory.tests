// Whatever a kernel has been through, its host memory follows what it holds. test/memory.sh
// measures whole processes, at full size.
import hwpoison { FilePage, Frame, Kernel, Sharing }
import random
import sim
import ./helpers { warned_on_touch }

// A copy asks the host for as much as the original holds, including its maps' spare room.
fn host_bytes(kernel: Kernel) -> Int {
  var copies = List<Kernel>()
  copies.reserve(1)
  sim.bytes_allocated(() => copies.push(copy kernel))
}

test "just the frames that have held data take a page of host memory" (seed: u32) {
  // All of this kernel's tables and records together are smaller than a page.
  page_size = 1 << 16
  var kernel = Kernel.new(200, page_size), rng = random.new(seed), used = Set<Frame>()
  file = kernel.create_file("one page")
  for _ in 0..3 {
    task = kernel.spawn(warned_on_touch)
    addresses = [
      kernel.map_anonymous(task, 1),
      kernel.map_anonymous(task, 1),
      kernel.map_file(task, file, Sharing.shared),
      kernel.map_file(task, file, Sharing.private),
    ]

    for _ in 0..20 {
      address = addresses[rng.below(addresses.size)]
      frame = Frame(u32(rng.below(if rng.chance(0.5) { 10 } else { 200 })))
      match rng.below(8) {
        0 => _ = kernel.inject_failure(frame)
        1 => _ = kernel.inject_weakness(frame)
        2 => kernel.inject_silent_failure(frame)
        3 => kernel.scrub()
        4 => _ = kernel.allocate_kernel_frame()
        5 => _ = kernel.read(task, address, 1) catch :data_lost(_) { [] }
        6 => kernel.write(task, address, "x") catch :data_lost(_) {}
        else => kernel.restore(task, address, List.filled(page_size, u8(1))) catch :not_lost {}
      }

      used.extend(addresses.filter_map(it => kernel.frame_of(task, it)))
      if kernel.cached_frame(FilePage { file, index: 0 }) is some(cached) { used.add(cached) }

      // The file's page on disk is the one extra.
      expect host_bytes(kernel) / page_size == used.size + 1
      if kernel.is_halted { break }
    }

    if not kernel.is_halted { _ = kernel.inject_failure(kernel.allocate_kernel_frame()) }
    kernel.reboot()
  }
}
