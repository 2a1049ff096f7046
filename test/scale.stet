// Runs the package at full size, checks the answers and prints the times. A recovery that scanned
// every task or every frame would take hours here.
import hwpoison { Frame, Kernel, Policy }
import random
import /tests/helpers { check, frame_at, halt }

const incident_count = 100_000

fn main() {
  for task_count in [1_000, 1_000_000] { recover_among(task_count) }
  lose_a_page_of(1_000_000)
  run_fleet(5_000)
  boot_a_large_server()
  fork_after_freeing(1_000_000)
  small = replace_workers(1 << 10)
  check(replace_workers(1 << 22) < small * 20, "an exit paid for the machine's unused frames")
  unmap_oldest_first(300_000)
  few = write_through(100)
  check(write_through(1_000_000) < few * 20, "making room paid for the machine's other pages")
  reboot_a_full_server(1_000_000)
  mend_after_a_reboot(1_000_000)
  bare = reboot_after(0)
  check(reboot_after(1_000_000) < (bare + 10us) * 20, "a reboot paid for files or old incidents")
}

// One task's page fails over and over, while the other tasks mind their own.
fn recover_among(task_count: Size) {
  var kernel = Kernel.new(1 << 21, page_size: 64)
  for _ in 0..task_count {
    other = kernel.spawn()
    kernel.write(other, kernel.map_anonymous(other, 1), "idle")
  }

  task = kernel.spawn(Policy { timing: :immediate, catches_signal: true })
  code = kernel.map_file(task, kernel.create_file("code"), :private)
  heap = kernel.map_anonymous(task, 1)
  replica = [u8(7); 64]
  _ = kernel.read(task, code, 1)
  kernel.write(task, heap, replica)

  start = Clock.monotonic()
  for _ in 0..incident_count {
    reloaded = kernel.inject_failure(frame_at(kernel, task, code))
    migrated = kernel.inject_weakness(frame_at(kernel, task, heap))
    lost = kernel.inject_failure(frame_at(kernel, task, heap))
    check(reloaded.decision is :reload and migrated.decision is :migrate, "a page wasn't moved")
    check(lost.mappings == 1 and lost.victims.size == 1, "a loss reached another task")
    for signal in kernel.take_signals(task) { kernel.restore(task, signal.address, replica) }
  }

  report("incident among {task_count.with_commas()} tasks", start, 3 * incident_count)
  check(kernel.usable_frames() == (1 << 21) - 3 * incident_count, "usable memory is off")
  check(kernel.read(task, code, 4) == "code" and kernel.read(task, heap, 64) == replica, "bad data")
}

fn lose_a_page_of(task_count: Size) {
  var kernel = Kernel.new(1)
  first = kernel.spawn(Policy { timing: :immediate })
  kernel.write(first, kernel.map_anonymous(first, 1), "shared")
  for _ in 1..task_count { _ = kernel.fork(first) }

  start = Clock.monotonic()
  incident = kernel.inject_failure(0)
  report("victim of a page that {task_count.with_commas()} tasks share", start, task_count)
  check(incident.victims.count((_, harm) => harm is :ended) == task_count, "a user lived")
}

// Each server reads a file that's larger than its memory, while random frames fail.
fn run_fleet(server_count: Size) {
  var rng = random.new(1), page = [u8(0); 4096]
  contents = rng.bytes(256 * page.size)
  start = Clock.monotonic()
  for _ in 0..server_count {
    var kernel = Kernel.new(128)
    task = kernel.spawn(Policy { timing: :immediate })
    address = kernel.map_file(task, kernel.create_file(contents), :shared)
    for access in 0..500 {
      if access % 25 == 0 { kernel.inject_silent_failure(Frame(u32(rng.below(128)))) }
      at = rng.below(256) * page.size
      kernel.read_into(task, address + at, edit page)
      check(page == contents[at..at + page.size], "a task read bad data")
    }

    check(kernel.incidents.all(incident => incident.victims.is_empty()), "a clean page did harm")
  }

  report("4 KiB read on {server_count.with_commas()} failing servers", start, server_count * 500)
}

// It has 256 GiB, which its host doesn't need to have.
fn boot_a_large_server() {
  count = 1 << 26
  var kernel = Kernel.new(count)
  task = kernel.spawn()
  heap = kernel.map_anonymous(task, count)
  kernel.write(task, heap, "data")
  kernel.inject_silent_failure(Frame(u32(count - 1)))
  _ = kernel.inject_weakness(frame_at(kernel, task, heap))

  start = Clock.monotonic()
  kernel.scrub()
  report("GiB scrubbed", start, 256)
  check(kernel.usable_frames() == count - 2, "usable memory is off")
  check(kernel.read(task, heap, 4) == "data", "bad data")
  report("GiB rebooted", halt_and_reboot(edit kernel), 256)
}

// A server frees the heap that it needed to start, and then forks a worker for each request.
fn fork_after_freeing(page_count: Size) {
  var kernel = Kernel.new(1 << 21, page_size: 1)
  server = kernel.spawn()
  kernel.write(server, kernel.map_anonymous(server, 1), "x")
  heap = kernel.map_anonymous(server, page_count)
  kernel.write(server, heap, List.filled(page_count, u8(1)))
  kernel.unmap(server, heap)

  start = Clock.monotonic()
  for _ in 0..20_000 { kernel.exit(kernel.fork(server)) }
  report("fork of a task that has freed {page_count.with_commas()} pages", start, 20_000)
  check(Clock.monotonic() - start < 1s, "a fork paid for pages that its parent had freed")
}

// A server forks a pool of workers, which all exit, a thousand times over. Each round leaves the
// reverse links nearly all vacant, but too few to pay for a visit to every frame of a large
// machine. Returns how long the quickest hundred rounds took, so that a busy host doesn't count.
fn replace_workers(frame_count: Size) -> Duration {
  var kernel = Kernel.new(frame_count), best: Duration = 1h
  server = kernel.spawn()
  kernel.write(server, kernel.map_anonymous(server, 1), "x")

  start = Clock.monotonic()
  for _ in 0..10 {
    lap = Clock.monotonic()
    for _ in 0..100 {
      for worker in List.filled_by(100, _ => kernel.fork(server)) { kernel.exit(worker) }
    }

    best = min(best, Clock.monotonic() - lap)
  }

  report("fork and exit among {frame_count.with_commas()} frames", start, 100_000)
  best
}

// A server closes its buffers in the order that it opened them.
fn unmap_oldest_first(region_count: Size) {
  var kernel = Kernel.new(region_count, page_size: 1)
  server = kernel.spawn()
  buffers = List.filled_by(region_count, _ => kernel.map_anonymous(server, 1))
  for buffer in buffers { kernel.write(server, buffer, "x") }

  start = Clock.monotonic()
  for buffer in buffers { kernel.unmap(server, buffer) }
  report("unmap among {region_count.with_commas()} regions", start, region_count)
  check(Clock.monotonic() - start < 3s, "an unmap paid for the task's other regions")
  check(kernel.free_frames() == region_count, "a frame leaked")
}

// Memory is full of changed pages, each in a file and a task of its own. Another task then writes
// a large file, so that each of its pages needs a write-back. Returns how long that took.
fn write_through(frame_count: Size) -> Duration {
  var kernel = Kernel.new(frame_count, page_size: 1), rng = random.new(1)
  for _ in 0..frame_count {
    other = kernel.spawn()
    kernel.write(other, kernel.map_file(other, kernel.create_file("."), :shared), "x")
  }

  contents = rng.bytes(2_000_000)
  task = kernel.spawn()
  address = kernel.map_file(task, kernel.create_file(List.filled(contents.size, u8(0))), :shared)

  start = Clock.monotonic()
  kernel.write(task, address, contents)
  taken = Clock.monotonic() - start
  report("write-back among {frame_count.with_commas()} unsaved pages", start, contents.size)
  check(kernel.disk_writes() == contents.size, "the wrong number of pages was saved")
  check(kernel.read(task, address, contents.size) == contents, "bad data")
  taken
}

// Each task has a page of its own, and an unsaved page of a file.
fn reboot_a_full_server(task_count: Size) {
  var kernel = Kernel.new(2 * task_count + 1, page_size: 1)
  for _ in 0..task_count {
    task = kernel.spawn()
    kernel.write(task, kernel.map_anonymous(task, 1), "x")
    kernel.write(task, kernel.map_file(task, kernel.create_file("."), :shared), "x")
  }

  report("task in a reboot of {task_count.with_commas()}", halt_and_reboot(edit kernel), task_count)
  check(
    kernel.unsaved_pages() == 0 and kernel.disk_writes() == 0,
    "a page is unsaved, or was saved",
  )
}

// Every other page of a large file is unsaved at a halt.
fn mend_after_a_reboot(page_count: Size) {
  var kernel = Kernel.new(page_count, page_size: 1)
  file = kernel.create_file(List.filled(page_count, u8(1)))
  writer = kernel.spawn()
  address = kernel.map_file(writer, file, :shared)
  for index in 0..page_count by 2 { kernel.write(writer, address + index, "x") }
  _ = halt_and_reboot(edit kernel)

  start = Clock.monotonic()
  lost = kernel.lost_pages(file)
  report("page in listing the losses among {page_count.with_commas()}", start, page_count)
  check(lost == List.filled_by(page_count / 2, at => 2 * at), "the wrong pages are listed")

  mender = kernel.spawn()
  view = kernel.map_file(mender, file, :shared)
  for index in lost { kernel.restore(mender, view + index, "x") }
  kernel.sync(file)
}

// A small machine has about this many files, pages in one more file, and old incidents. Returns how
// long its quickest reboot took.
fn reboot_after(count: Size) -> Duration {
  var kernel = Kernel.new(64, page_size: 1), best: Duration = 1h
  large = kernel.create_file(List.filled(count + 7, u8(1)))
  for _ in 0..count {
    _ = kernel.create_file(".")
    _ = kernel.inject_failure(0)
  }

  for index in 0..7 {
    task = kernel.spawn()
    kernel.write(task, kernel.map_file(task, large, :shared) + index, "x")
    start = halt_and_reboot(edit kernel)
    best = min(best, Clock.monotonic() - start)
  }

  best
}

// Returns when the reboot began.
fn halt_and_reboot(edit kernel: Kernel) -> MonotonicTime {
  halt(edit kernel)
  start = Clock.monotonic()
  kernel.reboot()
  check(kernel.free_frames() == kernel.usable_frames(), "a frame outlasted a reboot")
  start
}

fn report(what: Str, start: MonotonicTime, count: Int) {
  Console.print("{(Clock.monotonic() - start).micros() * 1000 / count} ns per {what}")
}
