// What the tests share with each other, and with the programs in test/ and bench/.
import hwpoison { FileId, FilePage, Frame, Kernel, Policy, TaskId }

pub const dies_at_once = Policy { timing: :immediate }
pub const warned_at_once = Policy { timing: :immediate, catches_signal: true }
pub const warned_on_touch = Policy { catches_signal: true }

pub data Wrong { what: Text }

// Stands in for `expect` in a program.
pub fn check(holds: Bool, what: Str) {
  if not holds { fail Wrong { what } }
}

// Halts the machine, by destroying a frame that it takes for the kernel.
pub fn halt(edit kernel: Kernel) { _ = kernel.inject_failure(kernel.allocate_kernel_frame()) }

pub fn frame_at(kernel: Kernel, task: TaskId, address: Int) -> Frame {
  kernel.frame_of(task, address) else panic("the test has touched that page")
}

// Returns a new task, and the address of a page in which it has written "data".
pub fn task_with_data(edit kernel: Kernel, policy: Policy = Policy {}) -> (TaskId, Int) {
  task = kernel.spawn(policy)
  heap = kernel.map_anonymous(task, 1)
  kernel.write(task, heap, "data")
  (task, heap)
}

// Returns how many pages are unsaved, and how many have been written to disk.
pub fn counts(kernel: Kernel) -> (Int, Int) { (kernel.unsaved_pages(), kernel.disk_writes()) }

// Returns a new task, and the address at which it shares the file.
pub fn task_with_file(
  edit kernel: Kernel,
  file: FileId,
  policy: Policy = Policy {},
) -> (TaskId, Int) {
  task = kernel.spawn(policy)
  (task, kernel.map_file(task, file, :shared))
}

// Returns which of a file's first pages are in memory.
pub fn cached_pages(kernel: Kernel, file: FileId, page_count: Size) -> List<Int> {
  List
    .filled_by(page_count, index => index)
    .filter(index => { kernel.cached_frame(FilePage { file, index }) is not none })
}
