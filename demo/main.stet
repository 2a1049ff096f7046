// A bad day on one storage server, in which each kind of page fails in turn.
import hwpoison { Frame, Kernel, Policy, TaskId }

const page_size = 16
const replica = "balance: 250 USD"

fn main() {
  var kernel = Kernel.new(64, page_size)
  program = kernel.create_file("storaged v1.0.0 ")
  ledger = kernel.create_file("balance: 100 USD")

  // The database wants to hear of a loss at once, and can mend it. Its worker can't.
  database = kernel.spawn(Policy { timing: :immediate, catches_signal: true })
  code = kernel.map_file(database, program, :private)
  table = kernel.map_file(database, ledger, :shared)
  heap = kernel.map_anonymous(database, 1)
  _ = kernel.read(database, code, page_size)
  kernel.write(database, table, replica)
  kernel.write(database, heap, "session cache   ")
  worker = kernel.fork(database)
  kernel.set_policy(worker, Policy {})
  Console.print("Task {database} is a database, and task {worker} is its worker.")

  Console.print("\nThe program's code fails. The disk has a copy.")
  Console.print("  {kernel.inject_failure(frame_at(kernel, worker, code))}")
  show(edit kernel, worker, code)

  Console.print("\nThe heap begins to weaken.")
  Console.print("  {kernel.inject_weakness(frame_at(kernel, worker, heap))}")
  show(edit kernel, worker, heap)

  Console.print("\nThe ledger fails before it's synced. The disk has only the old balance.")
  Console.print("  {kernel.inject_failure(frame_at(kernel, worker, table))}")
  show(edit kernel, worker, table)

  Console.print("\nThe database was warned, so it fetches the page from a replica.")
  for signal in kernel.take_signals(database) { kernel.restore(database, signal.address, replica) }
  kernel.sync(ledger)
  show(edit kernel, database, table)

  Console.print("\nOne of the kernel's own pages fails silently, and a scrub finds it.")
  kernel.inject_silent_failure(kernel.allocate_kernel_frame())
  kernel.scrub()
  show(edit kernel, database, table)

  Console.print("\n{kernel.usable_frames()} of {kernel.total_frames()} frames are usable. The log:")
  for incident in kernel.incidents { Console.print("  {incident}") }
}

fn frame_at(kernel: Kernel, task: TaskId, address: Int) -> Frame {
  kernel.frame_of(task, address) else panic("the demo has touched that page")
}

fn show(edit kernel: Kernel, task: TaskId, address: Int) {
  bytes = kernel.read(task, address, page_size) catch error {
    return Console.print("  task {task} can't read: {error}")
  }

  Console.print("  task {task} reads \"{bytes.utf8_lossy().trim()}\"")
}
