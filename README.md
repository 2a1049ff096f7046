# hwpoison

This package shows what a kernel should do when a page of memory fails, so that it needn't reboot for each
one. It's a simulated kernel that your program imports. You give it tasks and files, and inject errors into
its memory. For each error, it finds the tasks that use the damaged page, without scanning the others. It
then reloads the page, copies it away, warns or ends those tasks, or halts the machine. It keeps a record of
what it decided, and of which tasks suffered.

Its three main promises are proved. No task reads lost data as though it were good, though that rests in part on a
check that's made on every call. No task is ended for a page that has a sound copy on disk. Memory that has
been taken out of service is never handed out again. The details of each record, the signals that tasks get,
and the package's time and memory costs are only tested. [What's proved](#whats-proved) and
[What's only tested](#whats-only-tested) say just how far each goes.

## A first example

Make a project and add the package to it.

```sh
stet new try tool empty
cd try
stet add PATH/TO/THIS/FOLDER local/hwpoison
```

Put this in src/main.stet. A task reads a file, and the memory that holds the file's page then fails twice.

```stet
import local/hwpoison { Kernel }

fn main() {
  var kernel = Kernel.new(1024)  // The machine has this many frames of memory, of 4096 bytes each.
  task = kernel.spawn()
  address = kernel.map_file(task, kernel.create_file("hello"), :shared)
  _ = kernel.read(task, address, 5)

  // The disk has a copy of the page, so it's reloaded.
  frame = kernel.frame_of(task, address) else panic("it was just read")
  Console.print("{kernel.inject_failure(frame)}")

  // Once it has been changed, it has no other copy.
  kernel.write(task, address, "j")
  moved = kernel.frame_of(task, address) else panic("it was just written")
  Console.print("{kernel.inject_failure(moved)}")
  _ = kernel.read(task, address, 5) catch error { return Console.print("{error}") }
}
```

`stet run src/main.stet` then prints the two records, and the error that the task gets in place of bad data.

```text
#0 frame 0 (clean_file, file 0 page 0) destroyed: reloaded from disk
#1 frame 1 (dirty_file, file 0 page 0) destroyed: data lost; task 0 deferred
the page was lost in incident #1
```

For a longer story, run `stet run demo/main.stet` in this package's folder.

## The words that it uses

- A *frame* is a page of physical memory, and a *page* is what a task or a file keeps in one.
- A frame is *destroyed* if its contents are gone, and *weakening* if it can still be read but shouldn't be
  trusted. It's weakening when you say so, since the kernel counts no corrected errors.
- Damage is *silent* until the kernel finds it. Each finding is an *incident*, and has a record.
- A *retired* frame is out of service for good.
- A file's page in memory is *clean* if the disk has a sound copy of it. It's *unsaved* if it has been
  changed, or if its copy on disk has gone bad. A *write-back* saves the oldest unsaved page.
- A task's *own memory* is its anonymous pages, and those that it has written in a private mapping of a file.
  It's never saved.
- A page's *users* are the tasks that have it in their page tables. The frame has a *reverse link* to each.

## What it decides

| The frame holds | If it's weakening | If it's destroyed |
|-|-|-|
| Nothing | `retire` | `retire` |
| A clean page of a file | `migrate`, or `drop` if there's no room | `reload`, or `drop` if there's no room |
| An unsaved page of a file | `migrate`, or `save` if there's no room | `signal` |
| A task's own memory | `migrate`, or `watch` if there's no room | `signal` |
| The kernel's own data | `watch` | `halt` |
| Nothing, as it's already retired | `ignore` | `ignore` |

`migrate` copies a page to another frame, and `save` writes it to disk and drops it. A dropped page is
reloaded on its next touch, which fails with `:out_of_memory` until a frame can be had. A watched frame stays
in use until it's freed, or until a scrub or another report finds room to move it. Every other damaged frame
is retired as soon as its damage is found.

`signal` means that the page's data is lost. Each user's `Policy` then says what happens to it.

| | `catches_signal: false` | `catches_signal: true` |
|-|-|-|
| `timing: :immediate` | `ended` at once | `warned` at once, through `take_signals` |
| `timing: :on_touch` | `deferred`, and `ended` if it touches the page (the default) | `deferred`, and `warned` if it touches the page |

Every read or write of a lost page fails with `:data_lost`, until a task calls `restore` with new contents for
it. Only a restore through a shared mapping mends a file. Anywhere else, it gives just that task a page of
its own.

## The calls

| To | Call on a `Kernel` |
|-|-|
| Run tasks | `spawn`, `fork`, `exit`, `status`, `set_policy`, `take_signals` |
| Use memory | `map_anonymous`, `map_file`, `unmap`, `read`, `read_into`, `write`, `restore` |
| Keep files | `create_file`, `sync`, `lost_pages`, `set_unsaved_limit`, `unsaved_pages`, `disk_writes` |
| Give the kernel memory of its own | `allocate_kernel_frame`, `free_kernel_frame` |
| Pick a frame | `frame_of`, `cached_frame` |
| Break things | `inject_failure`, `inject_weakness`, `inject_silent_failure`, `inject_disk_failure` |
| Look for silent damage | `scrub` |
| Come back from a halt | `reboot` |
| See what happened | `incidents`, `incident`, `is_halted`, `is_retired`, `total_frames`, `usable_frames`, `free_frames` |

`stet doc hwpoison.stet` describes them. A `Kernel` is a plain value that uses no ports, so the same calls
always give the same results, and a fleet of machines is a list of kernels.

## Limits

- **Unsaved pages crowd out clean ones, unless you limit them.** To make room, the kernel evicts every
  clean page before it writes back an unsaved one. One run had 256 frames, 100 pages that were only read,
  and a tenth of its accesses appending to a log. With no limit, 10% of reads found their page in memory.
  After `set_unsaved_limit(32)`, 92% did.
- **A `read` that's larger than the host's memory ends the process.** The host is the real computer that runs
  your program, and `read` asks it for room for the whole answer. `read_into` fills a buffer of your own.
- **A halt and a reboot take time for every task that has ever run,** including those that have ended. So
  they get slower as a machine's history grows.
- **Each scrub adds a record for every frame that's still watched,** and records are kept for good. So
  scrubbing such a machine over and over takes more and more host memory.

## The fine points

NOTES.md has the rules that must always hold, and some smaller ones that aren't here.

### Lost pages
If a page was lost to a bad disk block while it wasn't in memory, a read or write of it fails with
`:disk_error`. There's no signal, nor any failure from `sync`.

`restore` fails with `:not_lost` for silent damage that nothing has found yet. A task that catches
immediate signals, and finds such damage by its own touch, gets both `:data_lost` and a queued signal,
even on its first touch of the page. A touch of a page that's already known to be lost queues nothing.

`lost_pages` lists the numbers of a file's pages that are known to be lost, lowest first, whether to a
destroyed frame, a reboot or a bad disk block. Those are the pages to restore. It changes nothing, so it
doesn't find silent damage, and it fails only with `:no_such_file`. It answers on a halted machine too,
where unsaved pages aren't listed until the reboot loses them.

### Making room, and writing pages back
Whenever the kernel needs a frame, it takes a free one, or else evicts the oldest clean page, or else writes
a page back and evicts it. A call fails with `:out_of_memory` only if none of those is possible. Recovery
does the same, but never takes the page that it's moving. The users of a page that it evicts aren't in its
record.

A write-back saves a page just as a sync of that page would. An unsaved page's age counts from when it became
unsaved, and further writes, moves or disk failures don't reset it.

`set_unsaved_limit` takes a count from 0 up, or `none`, which is the default. A negative one fails with
`:bad_size`. Whenever the whole machine has more unsaved pages than that, it writes back until it hasn't. It
does so when the limit is set, after each page of a write, and after a restore or a disk failure. Those pages
stay in memory, clean.

A write-back that finds its frame destroyed writes nothing. That's an incident of its own, "found by a
write-back", in which the page's users are treated by their policies. The kernel then carries on meeting the
limit, or making room if anyone still needs it. This is the only way that an access to good data, a report of
weakness in a frame that's still readable, or the failure of a clean page can end a task.
- If it ends the task that's reading, writing or restoring, that call goes no further, and fails with
  `:data_lost` for the incident. The limit is still met, and what the call had written stays.
- If it ends every user of a task's own page that was being moved, no more room is made. That frame is just
  retired, and its one record says `retire`.
- If it leaves a task as the only user of its own page that it was going to copy, no more room is made.
  The task writes the page where it is, whether or not a frame has come free.

`unsaved_pages` says how many pages are unsaved. `disk_writes` says how many have been saved so far, by any
means. Creating a file counts for none.

### Rebooting
A halted machine refuses every call that would change it, with `:halted`, apart from `reboot`. That always
succeeds, and the machine runs again with nothing in memory. On a running machine it fails with
`:not_halted`, and changes nothing. A machine may halt and reboot any number of times.
- **Frames** that were in use are freed, including the kernel's own. A damaged one, such as one that was
  watched, is retired and gets a record, "found on release".
- **Files** keep their ids, and their pages are read in again as they're touched. Nothing is written to disk.
- **Unsaved pages are lost,** in the incident that halted the machine, since the disk has only an older or
  a bad version of them. As with any lost page, touching one or syncing its file fails with `:data_lost`
  until it's restored, and a task that touches it is ended or warned, and joins that incident's victims.
  `lost_pages` says which they are.
- **Tasks** don't come back. Each keeps its status, and a call that needs it running fails with
  `:task_ended`. New tasks get new ids.
- **The records, the limit and `disk_writes`** are kept, and new incidents are numbered on from the old.

### Time and host memory
A kernel takes host memory for its files, the pages that its tasks have now and the frames that have held a
task's or a file's data, plus about 45 bytes for every frame. Incidents and the statuses of ended tasks are
kept for good.

A page table shrinks as soon as three quarters of its pages have gone, by any means. The pool of reverse
links is rebuilt once its vacant links are eight times the live links and written frames together, and
an eighth of all frames. That waits for the next read, write, unmap or exit that succeeds, so recovery
never does it. Either makes one call take longer, by a constant time for each page that has gone.

An incident on a page with one user takes 0.1 to 0.2 µs, plus the time to copy the page, whether the
machine has a thousand tasks or a million. test/scale.stet measures that. If no frame is free, it also
visits the users of any page that it evicts, or that a write-back finds lost. Writing a page back and
evicting it takes about as long, among a hundred unsaved pages or a million, and the two counts take
constant time. A `sync` or `lost_pages` goes through all of its file's pages, and an `unmap` through its
region or the task's page table, whichever is smaller. A `reboot` goes once through the frames and the
tasks, and gives the tasks' tables back to the host. It took 50 ms with a million tasks and two million
frames.

## What's proved
These hold after any sequence of calls on a new `Kernel`. The claims are in hwpoison.stet and at the top of
each function, and rules/ defines their terms. `stet prove` proves them.

**No task reads lost data.** A page is lost from the moment that its only sound copy is destroyed,
whether or not the kernel has noticed.
- A read that succeeds gives just the bytes that the task has at those addresses, and none of them
  is lost. That holds across pages, and for memory that should read as zeros.
- A write that succeeds reads back. It changes no other byte, and reaches other tasks only through a
  shared mapping. One that fails has written some first part of its bytes, which may be none or all.
  Neither writes to a lost page.
- A destroyed frame loses just the pages that had their only copy in it, and a bad disk block loses
  at most its own page. Only `restore` gives a lost page bytes again.
- A sync only succeeds if each of the file's pages then has a sound copy on disk, apart from those that
  were already unreadable there.
- A fork has its parent's bytes and its parent's losses. A new file has the contents that it was
  given, and a new region shows its file, or zeros.
- A reboot loses just the file pages that were unsaved, and marks them with the halt's incident. No file
  goes back to an older version of a page.
- Nothing else changes a byte of a file or of a running task's mapped memory. That includes reloading,
  copying away, evicting, writing back, syncing and scrubbing. So no write-back makes a destroyed frame's
  bytes a file's contents.

These rest in part on a check on every call, that a frame isn't destroyed when it's read or written.
That the kernel recovers first, and so never fails that check, is only tested.

**A clean page costs no task its life.**
- A file's page has a sound copy on disk when it's created, and after a sync unless it's lost. It keeps
  that until it's written through a shared mapping, or its disk block is spoiled.
- None of these halts the machine, or ends a task except by a write-back that finds a destroyed frame:
  - destroying the frame of a page that has such a copy
  - reporting that a frame is weakening, unless it was already silently destroyed
  - a restore, a disk failure, or setting the limit
  - a read or a write that reaches no lost page, even if it finds a clean page's frame destroyed
- Such a read or write fails with `:data_lost` only if its task was ended, and then names that incident.
- A write-back ends only tasks that have its frame in their page tables, and only if that's destroyed.

**Who can be ended, short of a halt.**
- `exit` ends only the task that it names.
- `inject_failure` on any frame but a clean page's ends only tasks that have that frame in their page
  tables.
- Any other call, such as a sync or a scrub, ends only tasks that already map a lost page. This isn't
  proved of a disk failure on a page whose frame is silently destroyed, since that call loses the page.
- Apart from its own `exit`, a task that catches the signal is never ended, and one whose policy is
  `:on_touch` is ended only by a read or a write of its own.

**A retired page stays out of use.**
- No retired frame is handed out, to a task, a file or the kernel, and no call brings one back.
- No page table or file leads to a frame that's free or retired.
- `usable_frames` is always the number of frames that aren't retired, so each is subtracted just once.
- Recovering from a destroyed frame retires it.
- No frame is handed out while it's marked as damaged. It's only tested that a weakening frame gets that
  mark and is retired in the end, and that a damaged frame keeps its mark once it's freed.

**The limit holds, and memory isn't refused needlessly.**
- With a limit of n, there are at most n unsaved pages after any call, even one that fails. Only
  `set_unsaved_limit` changes the limit, and `unsaved_pages` is always the real number.
- A call only fails with `:out_of_memory` if no frame is free and no file has a page in memory.

**A reboot empties the machine, and keeps its history.**
- It succeeds on a halted machine, which then runs. On any other it fails with `:not_halted`, and changes
  nothing.
- Straight after it, every usable frame is free, no file has a page in memory and no task is running.
- It changes no task's status, no earlier record and nothing on disk, nor `disk_writes` or the limit.

**`lost_pages` says what to restore.**
- It lists, lowest first and once each, just the file's pages that are neither in memory nor sound on
  disk. It fails only for a file that doesn't exist, with `:no_such_file`, even on a halted machine.
- A restore through a shared mapping fails for any other page, and never says `:not_lost` of those.

**The kernel's tables and records are sound.**
- A frame's reverse links are exactly the page table entries that point at it.
- The machine halts only when a failure has been injected into the kernel's own memory. Until it's
  rebooted, every other call that could change it fails with `:halted` and changes nothing.
- A task that's killed or halted is among the victims of the incident that its status names.
- The table of decisions never says to copy or save a destroyed page. It gives `reload` or `drop` only for
  a clean page, `save` only for an unsaved one, and `watch` only for a task's own memory or the kernel's.
  That each record shows the table's decision for its page is only tested.

The proofs are about calls that return or fail. They don't show that a call ends without a panic, or
that an access which should succeed does. For example, they'd allow a needless `:disk_error`.

## What's checked on every call
The kernel tests each of these as it runs. Breaking one would be a panic, as would an index that's out of
range.
- No byte is read from or written to a destroyed frame.
- A page is read from disk only if it's marked as current there.
- No frame is freed or retired while it has a reverse link.
- Only a clean page is evicted, and only an unsaved one is written back.
- The page that's being moved isn't written back to make room for itself.

## What's only tested
Random workloads and faults, on two files and 1 to 40 frames, are run through halts and reboots against a
plain model that finds a page's users by scanning every task (tests/model.tests). That and the rest of
tests/ test the following, and `stet test --scripts` runs them all.
- A bad argument makes a call fail, and not panic, as long as the host has the memory that the call takes.
- An access to good data succeeds, unless there's no room or a write-back ends its task.
- Write-backs take the oldest unsaved page, and only as many as room or the limit calls for.
  `disk_writes` counts every save.
- Making room stops once a write-back leaves nobody needing it, and a task's own page is only copied for
  a write if another task is left to use it.
- A page is only dropped, saved and dropped, or left weakening in place, if there's no room or it's the
  kernel's own.
- Each user of a lost page is ended, warned or deferred as its policy says, and gets just its own
  signals, including one for damage that it finds on a first touch. A failed access or sync names the
  right incident.
- Every incident has one record, with the right page, finder, count of mappings and victims.
- A read or a write that fails partway has done all of the pages before that one.
- The oldest clean page is evicted first, no frame leaks, and only damaged frames are retired.
- A reboot retires just the damaged frames that were in use, with one record for each.

Host memory is only tested. tests/host_memory.tests weighs a kernel after random failures, and after its
pages have gone in each way. test/host_memory.sh checks a whole process's peak, with millions of failed
frames and with a thousand tasks whose pages have gone.

That recovery doesn't scan other tasks is only tested, by timing it. test/costs.stet checks that it, a
write-back, the counts and the other common calls are no more than about 20 times slower among 200,000
other tasks, pages, regions, files or incidents, whether those are still there or have gone.
test/scale.stet checks the same of a reboot, among a million files, pages of a file and old incidents, and
of forks and exits on a machine with four million frames.

## Where the code is

| Path | What it has |
|-|-|
| hwpoison.stet | The `Kernel` type, its errors, and the claims that every call keeps |
| kernel/ | The kernel's calls, by topic. Start with reverse_links.stet and recovery.stet |
| core/ | The table of decisions, the frame allocator, the simulated memory chips and linked lists |
| rules/ | The terms that the public claims rest on |
| proofs/ | Lemmas, and terms that are only steps toward those claims |
| tests/ | Tests by topic, the model in model/, and shared helpers |
| test/, bench/ | Programs that check time and host memory at full size |
