# hwpoison

A kernel's recovery path for failing memory, with a simulated kernel to run it in. You make tasks and
files and inject errors into physical pages (*frames*). The kernel follows a damaged frame's reverse
links to its users, decides what to do, and keeps a record of who suffered.

Add it to a project with `stet add PATH/TO/THIS/FOLDER local/hwpoison`.

```stet
import local/hwpoison { Kernel }

fn main() {
  var kernel = Kernel.new(1024)  // This many frames, of 4096 bytes each.
  task = kernel.spawn()
  address = kernel.map_file(task, kernel.create_file("hello"), :shared)
  _ = kernel.read(task, address, 5)

  // The page is clean, so it's reloaded.
  frame = kernel.frame_of(task, address) else panic("it was just read")
  Console.print("{kernel.inject_failure(frame)}")

  // Once it has been changed, it has no other copy.
  kernel.write(task, address, "j")
  moved = kernel.frame_of(task, address) else panic("it was just written")
  Console.print("{kernel.inject_failure(moved)}")
  _ = kernel.read(task, address, 5) catch error { return Console.print("{error}") }
}
```
```text
#0 frame 0 (clean_file, file 0 page 0) destroyed: reloaded from disk
#1 frame 1 (dirty_file, file 0 page 0) destroyed: data lost; task 0 deferred
the page was lost in incident #1
```

demo/main.stet tells a longer story: `stet build demo/main.stet -o tmp/demo && tmp/demo`.

## What it decides

| The frame holds | If it's weakening | If it's destroyed |
|-|-|-|
| Nothing | `retire` | `retire` |
| A clean page of a file | `migrate`, or `drop` if there's no room | `reload`, or `drop` if there's no room |
| A changed page of a file, one whose disk copy is bad, or a task's own memory | `migrate`, or `watch` if there's no room | `signal` |
| The kernel's own data | `watch` | `halt` |
| Nothing, as it's already retired | `ignore` | `ignore` |

A dropped page is reloaded on its next touch. A watched frame stays in use until it's freed or can be
moved. Every other damaged frame is retired as soon as its damage is found.

When data is lost, each user's `Policy` says what happens to it:

| | `catches_signal: false` | `catches_signal: true` |
|-|-|-|
| `timing: :immediate` | `ended` at once | `warned` at once, through `take_signals` |
| `timing: :on_touch` | `deferred`, and `ended` if it touches the page (the default) | `deferred`, and `warned` if it touches the page |

Every read or write of a lost page fails with `:data_lost`, until a task calls `restore` on it.

## The calls

| To | Call on a `Kernel` |
|-|-|
| Run tasks | `spawn`, `fork`, `exit`, `status`, `set_policy`, `take_signals` |
| Use memory | `map_anonymous`, `map_file`, `unmap`, `read`, `read_into`, `write`, `restore` |
| Keep files | `create_file`, `sync` |
| Give the kernel memory of its own | `allocate_kernel_frame`, `free_kernel_frame` |
| Pick a frame | `frame_of`, `cached_frame` |
| Break things | `inject_failure`, `inject_weakness`, `inject_silent_failure`, `inject_disk_failure` |
| Look for damage | `scrub` |
| See what happened | `incidents`, `incident`, `is_halted`, `is_retired`, `total_frames`, `usable_frames`, `free_frames` |

A `Kernel` is a plain value that uses no ports, so the same calls always give the same results, and a
fleet is a list of them. It takes host memory for its files, its page tables and the frames that it
has used, plus about 40 bytes for every frame. Incidents and the statuses of ended tasks are kept for good.

An incident on a page with one user takes about 0.1 µs, plus the time to copy the page, whether the
machine has a thousand tasks or a million. test/scale.stet measures that.

## What's proved
- The allocator never hands out a retired or damaged frame, and no call brings a retired frame back.
- `usable_frames` is always the number of frames that aren't retired, so each is subtracted just once.
- Recovering from a destroyed frame retires it.
- Recovering from a clean page, or from a weakening one that can still be read, ends no task and
  doesn't halt the machine. That the kernel tracks correctly which pages are clean is only tested.
- The policy never chooses to copy a destroyed page, reloads or drops only a clean one, and halts
  exactly when the kernel's own memory is destroyed.

## What's checked on every call
- No byte is read from or written to a destroyed frame.
- A page is read from disk only if it's marked as current there.
- No frame is freed or retired while it has a reverse link.

## What's only tested
Random workloads and faults are run against a plain model that finds a page's users by scanning every
task (tests/model.tests). That tests that:
- Every read gives the bytes last written, or fails. Lost data never comes back through a fork, a
  copy, a sync or an older version on disk.
- A page that was reloaded, dropped or copied away costs no task its life later either.
- The reverse links find all of a page's users, and each record names just the tasks that suffered.
- No frame leaks, and no page table keeps a retired one.

That recovery doesn't scan other tasks is only tested by running it among a million of them.
