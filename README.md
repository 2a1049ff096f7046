# hwpoison

A kernel's recovery path for failing memory, with a simulated kernel to run it in. You make tasks and
files and inject errors into physical pages (*frames*). The kernel follows a damaged frame's reverse
links to its users, decides what to do, and keeps a record of who suffered.

Add it to a project with `stet add PATH/TO/THIS/FOLDER local/hwpoison`.

```stet
import local/hwpoison { Kernel }

fn main() {
  var kernel = Kernel.new(1024)  // This many frames, of 4096 bytes each.
  task = kernel.spawn()
  address = kernel.map_file(task, kernel.create_file("hello"), :shared)
  _ = kernel.read(task, address, 5)

  // The page is clean, so it's reloaded.
  frame = kernel.frame_of(task, address) else panic("it was just read")
  Console.print("{kernel.inject_failure(frame)}")

  // Once it has been changed, it has no other copy.
  kernel.write(task, address, "j")
  moved = kernel.frame_of(task, address) else panic("it was just written")
  Console.print("{kernel.inject_failure(moved)}")
  _ = kernel.read(task, address, 5) catch error { return Console.print("{error}") }
}
```
```text
#0 frame 0 (clean_file, file 0 page 0) destroyed: reloaded from disk
#1 frame 1 (dirty_file, file 0 page 0) destroyed: data lost; task 0 deferred
the page was lost in incident #1
```

demo/main.stet tells a longer story: `stet build demo/main.stet -o tmp/demo && tmp/demo`.

## What it decides

| The frame holds | If it's weakening | If it's destroyed |
|-|-|-|
| Nothing | `retire` | `retire` |
| A clean page of a file | `migrate`, or `drop` if there's no room | `reload`, or `drop` if there's no room |
| A changed page of a file, one whose disk copy is bad, or a task's own memory | `migrate`, or `watch` if there's no room | `signal` |
| The kernel's own data | `watch` | `halt` |
| Nothing, as it's already retired | `ignore` | `ignore` |

A dropped page is reloaded on its next touch. A watched frame stays in use until it's freed, or until
a scrub or another report finds room to move it. Every other damaged frame is retired as soon as its
damage is found.

When data is lost, each user's `Policy` says what happens to it:

| | `catches_signal: false` | `catches_signal: true` |
|-|-|-|
| `timing: :immediate` | `ended` at once | `warned` at once, through `take_signals` |
| `timing: :on_touch` | `deferred`, and `ended` if it touches the page (the default) | `deferred`, and `warned` if it touches the page |

Every read or write of a lost page fails with `:data_lost`, until a task calls `restore` on it.
If it was lost to a bad disk block while it wasn't in memory, the failure is `:disk_error`, and there's
no signal.

## The calls

| To | Call on a `Kernel` |
|-|-|
| Run tasks | `spawn`, `fork`, `exit`, `status`, `set_policy`, `take_signals` |
| Use memory | `map_anonymous`, `map_file`, `unmap`, `read`, `read_into`, `write`, `restore` |
| Keep files | `create_file`, `sync` |
| Give the kernel memory of its own | `allocate_kernel_frame`, `free_kernel_frame` |
| Pick a frame | `frame_of`, `cached_frame` |
| Break things | `inject_failure`, `inject_weakness`, `inject_silent_failure`, `inject_disk_failure` |
| Look for damage | `scrub` |
| See what happened | `incidents`, `incident`, `is_halted`, `is_retired`, `total_frames`, `usable_frames`, `free_frames` |

A `Kernel` is a plain value that uses no ports, so the same calls always give the same results, and a
fleet is a list of them. It takes host memory for its files, its page tables and the frames that it
has used, plus about 40 bytes for every frame. Incidents and the statuses of ended tasks are kept for good.

An incident on a page with one user takes 0.1 to 0.2 µs, plus the time to copy the page, whether the
machine has a thousand tasks or a million. test/scale.stet measures that. If no frame is free, it also
visits the users of the clean page that it evicts. A `sync` goes through all of its file's pages, and
an `unmap` through its region or the task's page table, whichever is smaller.

## What's proved
These hold after any sequence of calls on a new `Kernel`. rules/ defines the terms that the claims use.

**No task reads lost data.** A page is lost from the moment that its only sound copy is destroyed,
whether or not the kernel has noticed.
- A read that succeeds gives just the bytes that the task has at those addresses, and none of them
  is lost. That holds across pages, and for memory that should read as zeros. In part it rests on a
  check on every call, that the frame isn't destroyed. That the kernel recovers first, and so never
  fails that check, is only tested.
- A write that succeeds reads back. It changes no other byte, and reaches other tasks only through a
  shared mapping. One that fails has written at most a first part of its bytes. Neither writes to a
  lost page.
- A destroyed frame loses just the pages that had their only copy in it, and a bad disk block loses
  at most its own page. Only `restore` gives a lost page bytes again.
- A sync only succeeds if each of the file's pages then has a sound copy on disk, apart from those that
  were already unreadable there.
- A fork has its parent's bytes and its parent's losses. A new file has the contents that it was
  given, and a new region shows its file, or zeros.
- Nothing else changes a byte of a file or of a running task's mapped memory. That includes reloading,
  copying away, evicting, syncing and scrubbing.

**A clean page costs no task its life.**
- A file's page has a sound copy on disk when it's created, and after a sync unless it's lost. It keeps
  that until it's written through a shared mapping, or its disk block is spoiled.
- Destroying the frame that caches such a page ends nobody and doesn't halt the machine. Nor does
  a report that a readable frame is weakening.
- A read or a write of pages that all have their data ends nobody and doesn't fail with `:data_lost`,
  even if it finds their frames destroyed.
- Short of a halt, `inject_failure` ends only tasks that have that frame in their page tables. Any
  other call but `exit`, such as a sync or a scrub, ends only tasks that map a lost page. `exit` ends
  only the task that it names.
- Short of a halt or its own `exit`, a task that catches the signal is never ended, and one whose policy
  is `:on_touch` is ended only by a read or a write of its own.

**A retired page stays out of use.**
- Neither the allocator nor `allocate_kernel_frame` hands out a retired or damaged frame, and no call
  brings a retired frame back.
- No page table or file leads to a frame that's free or retired.
- `usable_frames` is always the number of frames that aren't retired, so each is subtracted just once.
- Recovering from a destroyed frame retires it.

**The rest.**
- A frame's reverse links are exactly the page table entries that point at it.
- The machine halts only when a failure has been injected into the kernel's own memory. After that,
  every call that could change it fails with `:halted` and changes nothing.
- A task that's killed or halted is among the victims of the incident that its status names.
- The policy never chooses to copy a destroyed page, and reloads or drops only a clean one.

The proofs are about calls that return or fail. They don't show that a call ends without a panic, or
that an access which should succeed does. For example, they'd allow a needless `:out_of_memory`.

## What's checked on every call
Each of these would be a panic, as would an index that's out of range.
- No byte is read from or written to a destroyed frame.
- A page is read from disk only if it's marked as current there.
- No frame is freed or retired while it has a reverse link.
- Only a clean page is evicted.

## What's only tested
Random workloads and faults, on two files and 1 to 40 frames, are run against a plain model that finds
a page's users by scanning every task (tests/model.tests). That and the rest of tests/ test that:
- No call panics, even with a bad argument.
- An access to good data succeeds unless no frame is free and none can be evicted.
- A page is only dropped, or left weakening in place, if there's no room or it's the kernel's own.
- Each user of a lost page is ended, warned or deferred as its policy says, and gets just its own
  signals. A failed access or sync names the right incident.
- Every incident has a record, with the right page, finder, count of mappings and victims.
- A read or a write that fails partway has done all of the pages before that one.
- The oldest clean page is evicted first, no frame leaks, and only damaged frames are retired.

That recovery doesn't scan other tasks is only tested, by timing it. test/costs.stet checks that it and
the other common calls are no more than about 20 times slower among 200,000 other tasks, pages, regions,
files or incidents, whether those are still there or have gone.
