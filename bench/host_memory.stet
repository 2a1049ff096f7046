// Checks how much host memory the named case takes, at full size. With no name, it lists them.
import hwpoison { Frame, Kernel }
import unix { Process }
import /tests/helpers { Wrong, check }

table Case        | most_megabytes: Int {
  dead_module     | 1100
  silent_failures | 300
  huge_pages      | 100
  unmapped_pages  | 1300
  evicted_pages   | 1100
}

fn main() {
  match Env.args() {
    [name] => measure(Case.from_name(name) else fail Wrong { what: "there's no such case" })
    else => for case in Case.all { Console.print(case.name) }
  }
}

fn measure(case: Case) {
  match case {
    :dead_module => write_around(Kernel.new(1 << 26), (edit kernel) => {
      for number in (1 << 26) - (1 << 21)..1 << 26 { _ = kernel.inject_failure(Frame(u32(number))) }
      check(kernel.usable_frames() == 65_011_712, "usable memory is off")
    })
    :silent_failures => write_around(Kernel.new(1 << 22), (edit kernel) => {
      for number in 1..=500_000 { kernel.inject_silent_failure(Frame(u32(number))) }
    })
    :huge_pages => write_around(Kernel.new(1 << 17, page_size: 1 << 21), (edit kernel) => {
      for number in 131..=131_000 by 131 { _ = kernel.inject_failure(Frame(u32(number))) }
    })
    :unmapped_pages => fork_workers_that_unmap()
    :evicted_pages => read_files_in_turn()
  }

  :ok(_, _, peak) = Process.resource_usage() else panic("the host doesn't give a process's peak")
  summary = "{case.name} takes {peak / 1_000_000} MB, of the {case.most_megabytes} that it may"
  check(peak < case.most_megabytes * 1_000_000, summary)
  Console.print(summary)
}

// A task writes one page before some unused frames fail, and another afterward.
fn write_around(take start: Kernel, damage: fn(edit Kernel) fails hwpoison.Error | Wrong) {
  var kernel = start
  task = kernel.spawn()
  first = kernel.map_anonymous(task, 2)
  second = first + kernel.page_size()
  kernel.write(task, first, "one")
  damage(edit kernel)
  kernel.write(task, second, "two")
  check(kernel.read(task, first, 3) == "one" and kernel.read(task, second, 3) == "two", "bad data")
}

// A task has 1 GiB of its own. Each of its workers unmaps that at once, and stays running.
fn fork_workers_that_unmap() {
  page_count = 1 << 18
  var kernel = Kernel.new(page_count)
  parent = kernel.spawn()
  heap = kernel.map_anonymous(parent, page_count)
  for page in 0..page_count { kernel.write(parent, heap + page * 4096, "x") }
  for _ in 0..1000 { kernel.unmap(kernel.fork(parent), heap) }
  check(kernel.read(parent, heap, 1) == "x", "bad data")
}

// Either file fills memory, so each task evicts all of the last one's pages.
fn read_files_in_turn() {
  page_count = 1 << 16
  var kernel = Kernel.new(page_count)
  files = ["a", "b"].map(text => kernel.create_file(List.filled(page_count * 4096, text[0])))
  for turn in 0..400 {
    task = kernel.spawn()
    address = kernel.map_file(task, files[turn % 2], :shared)
    for page in 0..page_count {
      check(kernel.read(task, address + page * 4096, 1)[0] == "ab"[turn % 2], "bad data")
    }
  }
}
