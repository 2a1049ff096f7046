// The model only makes calls that make sense. These are at and past the edges of what's accepted.
import hwpoison { Error, FileId, FilePage, Frame, Kernel, Policy, Sharing, TaskId }
import random
import ./helpers { dies_at_once, warned_at_once, warned_on_touch }

const extremes = [Int.min_value(), -1, 1 << 32, 1 << 61, Int.max_value() - 1, Int.max_value()]

// Usually returns a number below the limit.
fn any_number(edit rng: random.Rng, limit: Int) -> Int {
  if rng.chance(0.1) { extremes[rng.below(extremes.size)] } else { rng.below(limit) }
}

fn make_any_call(edit kernel: Kernel, edit rng: random.Rng) fails Error {
  page_size = kernel.page_size()
  task = TaskId(any_number(edit rng, 3))
  page = FilePage { file: FileId(any_number(edit rng, 2)), index: any_number(edit rng, 3) }
  frame = Frame(u32.wrap(any_number(edit rng, kernel.total_frames() + 1)))
  address = any_number(edit rng, 8 * page_size)
  bytes = rng.bytes(rng.below(2 * page_size + 2))
  policy = [Policy {}, dies_at_once, warned_at_once, warned_on_touch][rng.below(4)]
  match rng.below(41) {
    0..=1 => _ = kernel.spawn(policy)
    2 => _ = kernel.fork(task)
    3 => if rng.chance(0.2) { kernel.exit(task) } else { kernel.set_policy(task, policy) }
    4 => _ = kernel.take_signals(task)
    5..=6 => _ = kernel.map_anonymous(task, any_number(edit rng, 4))
    7..=9 => _ = kernel.map_file(task, page.file, Sharing.all[rng.below(2)])
    10 => kernel.unmap(task, address)
    11..=13 => _ = kernel.create_file(bytes)
    14 => kernel.sync(page.file)
    15 => if rng.chance(0.2) { _ = kernel.allocate_kernel_frame() }
    16 => kernel.free_kernel_frame(frame)
    17 => _ = kernel.inject_failure(frame)
    18 => _ = kernel.inject_weakness(frame)
    19 => kernel.inject_silent_failure(frame)
    20 => kernel.inject_disk_failure(page)
    21 => kernel.scrub()
    22..=25 => kernel.restore(task, address, bytes.first_items(page_size))
    26..=31 => _ = kernel.read(task, address, bytes.size)
    32 => kernel.set_unsaved_limit(if rng.chance(0.3) { none } else { any_number(edit rng, 3) })
    else => kernel.write(task, address, bytes)
  }

  if kernel.frame_of(task, address) is some(mapped) { expect not kernel.is_retired(mapped) }
  if kernel.cached_frame(page) is some(cached) { expect not kernel.is_retired(cached) }
}

test "no call panics, and one with a bad argument uses no frame and has no record" (seed: u32) {
  var kernel = Kernel.new(each(0, 1, 8), page_size: each(1, 3)), rng = random.new(seed)
  for _ in 0..400 {
    before = (kernel.free_frames(), kernel.usable_frames(), kernel.incidents.size)
    make_any_call(edit kernel, edit rng) catch error {
      if error is not :data_lost(_) | :disk_error | :out_of_memory {
        expect (kernel.free_frames(), kernel.usable_frames(), kernel.incidents.size) == before
      }
    }
  }
}

test "the last page that a task can map is lost, signaled and restored like any other" {
  page_size = each(1, 3, 4096)
  var kernel = Kernel.new(2, page_size)
  task = kernel.spawn(warned_at_once)
  page_count = Int.max_value() / page_size - 2
  expect kernel.map_anonymous(task, page_count + 1) fails :bad_size
  heap = kernel.map_anonymous(task, page_count)
  last = heap + (page_count - 1) * page_size
  contents = List.filled(page_size, u8(7))
  kernel.write(task, last, contents)
  expect kernel.read(task, last, page_size + 1) fails :bad_address

  _ = kernel.inject_failure(0)
  expect kernel.take_signals(task).map(signal => signal.address) == [last]
  kernel.restore(task, last, contents)
  expect kernel.read(task, last, page_size) == contents

  // Addresses aren't used again.
  kernel.unmap(task, heap)
  expect kernel.free_frames() == 1 and kernel.map_anonymous(task, 1) fails :bad_size
}
