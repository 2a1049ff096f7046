# Reviews

## 2027-01-09, at 22f7725

I read the code and the claims, and then tried these through callers that aren't committed:
- 300,000 random runs of 200 steps on 1 to 16 frames, with every kind of fault, changes of policy and of
  the limit, and 63,890 reboots. They checked the bytes read, needless failures, the limit, one retiring
  record for each retired frame, and victims against statuses. None went wrong or panicked.
- No frames, an empty file, empty writes, the highest address, and silent damage that meets a halt, a
  first touch or a report of weakness.
- Time and host memory with 256 GiB machines, 2 MiB pages, millions of failed frames, sparse regions,
  large files and thousands of reboots.

I found no lost data, no wrong byte and no broken rule among NOTES.md's thirteen.

### Bugs
1. **Failures of unused frames make the next write take gigabytes of host memory.**
   - Input: on `Kernel.new(1 << 26)`, a task writes a byte to a page of its own. Call `inject_failure` on
     each of the top 2,097,152 frames, which are all unused, as when an 8 GiB module dies. The task then
     writes a byte to a second page.
   - Right: that write takes one more page. README.md says that a kernel takes host memory for "the frames
     that it has used, plus about 40 bytes for every frame", and this one has used two.
   - Seen: the process peaks at 0.86 GB without the last write, and at 9.2 GB with it. With half as many
     failures it's 0.73 GB and 4.9 GB. So each failed frame costs a whole page, and at that rate a 32 GiB
     module wouldn't fit on a 24 GiB host, which I didn't try.
   - Scattered failures do it too. On `Kernel.new(1 << 17, page_size: 1 << 21)`, with 1,000 failures of
     random frames between the two writes, the second takes the process from 5.5 MB to 2.05 GB.
   - To see it, keep the first write. Without that, the peak doesn't rise until the kernel is copied.
2. **A task that finds silent damage on its first touch of a page gets no queued signal.** This is minor,
   and it may be the words that are wrong.
   - Input: A and B share a one-page file. B's policy is `:immediate`, and catches the signal. A writes the
     page, and its frame fails silently. B reads the page for the first time, and calls `take_signals`.
   - Right: one signal. README.md and NOTES.md both say, with no exception, that such a task "gets both
     `:data_lost` and a queued signal". NOTES.md's rule on who a page's users are points the other way.
   - Seen: `:data_lost`, a record that says "found by task 1" and "task 1 warned", and no signal. If B had
     read the page before it failed, it gets one.
3. **A report of weakness can end a task without a write-back.** This is minor, and probably the words.
   - Input: a task whose policy is `:immediate` writes a page of its own. Call `inject_silent_failure` on
     its frame, and then `inject_weakness`.
   - Right: the task lives, since README.md says under "Damage" that a write-back is "the only way that …
     a report of weakness … can end a task". The claim only covers a frame that's still readable.
   - Seen: "#0 frame 0 (anonymous) destroyed: data lost; task 0 ended". On a kernel frame, the machine halts.

### For the owner to decide
These follow the documents, or a gap that they name, but could hurt a user.
- **Nothing says which pages a reboot lost.** Write a file's page, halt and reboot. No record names the file
  or the page, and `sync` gives only the halt's id. Finding them means trying each page, and a task with
  the default policy is ended by the first that it reads. This bears on both of NOTES.md's open questions.
- **`sync` succeeds on a file that has a page with no copy anywhere.** Spoil the disk block of a page that
  isn't in memory. The sync succeeds, there's no record, and a read fails with `:disk_error`.
- **Halts and reboots pay for every task that has ever ended.** With 100 new tasks for each boot, 5,000
  boots take 8 s and 10,000 take 43 s. With no tasks, 10,000 take 0.05 s.
- **Unmapping many large, sparse regions takes quadratic time.** For regions of 262,144 pages with one
  written in each, 50,000 take 1.4 s and 100,000 take 5.9 s. For one-page regions, 100,000 take 0.04 s.
- **A sync pays for the whole file.** Syncing after each of 10,000 writes to a million-page file takes 5.9 s.
- **Each scrub adds a record for every watched frame,** and they're kept for good. With 1,000 such frames,
  1,000 scrubs leave a million records and take 110 MB.
- **A huge `read` ends the process.** Map 2^45 anonymous pages, and `read` 2^50 bytes of them. The host runs
  out of memory, though README.md says that no call panics "even with a bad argument".

### What's called proved
README.md said it was proved that no damaged frame is handed out. But in a copy whose `Ram.weaken` leaves
the frame marked as sound, all 361 claims are still proved. It now says that this part is only tested. It
also says that the decisions are proved of the table alone, and not of the kernel's use of it.

## 2027-01-09, a second review, at 558ce45

The code hasn't changed since the review above, so its bugs stand. I looked elsewhere, through callers that
aren't committed:
- The package as a user gets it, by `stet add` in a new project. README.md's example prints what it shows.
- 120,000 random runs (13 million calls) on 2 to 13 frames, against a new model in Python. After each call
  it compared the result, the counts, statuses and page tables, and every field of every record. It also
  compared the signals taken. None differed, though it caught each of three slips put in a scratch copy.
- Time with addresses up to 2^40 pages apart, small accesses to 256 MiB pages, 500,000 regions unmapped in
  four orders, and lookups beside a record of 300,000 victims. None was slow.
- Host memory over 20 million accesses, in a fleet, and in tasks that outlive their pages. Copies of a
  kernel don't affect each other.

I found no lost data, no wrong byte and no broken rule among NOTES.md's thirteen.

### Bugs
1. **A running task keeps host memory for every page that it once had.**
   - Input: on `Kernel.new(1 << 18)`, a task maps 262,144 pages of its own (1 GiB) and writes a byte to
     each. It forks 1,000 workers. Each unmaps that region straight after its fork, as for an `exec`, and
     stays running.
   - Right: about 1.1 GB, which is what it takes if the workers are spawned, or if they exit. README.md
     says that a kernel takes memory for "its files, its page tables and the frames that it has used", and
     the workers' page tables are empty.
   - Seen: the process peaks at 9.5 GB, or 5.3 GB with 500 workers. So a task with nothing mapped costs
     8 MB, and at that rate 3,000 wouldn't fit on a 24 GiB host, which I didn't try.
   - Eviction does it too. On `Kernel.new(1 << 16)`, each new task reads every page of one of two 256 MiB
     files, in turn, which evicts all of the last task's pages. Two tasks take 0.8 GB, and 400 take 1.8 GB.
2. **A page can stay lost after a `restore` that succeeds.** This is minor, and probably the words.
   - Input: a task writes a one-page file. Halt and reboot. A new task maps the file `:private`, and restores
     the page. Then sync the file, and have another new task map it and read it.
   - Right: both succeed. README.md says that a page fails "until a task calls `restore` on it", and a sync
     "until it's restored". Only the comment on `restore` says that mending a file needs a shared mapping.
   - Seen: the restore succeeds and reads back, the sync fails with `:data_lost`, and the reader is ended.

### For the owner to decide
- **A task can be ended in making room for a copy that it no longer needs.** On 3 frames, P (`:immediate`)
  writes a page of its own, and forks C. C and then P each write a one-page file, and both of those frames
  fail silently. P writes its own page again. The first write-back ends C, so P could now write in place,
  but a second write-back ends P. NOTES.md allows it, as this isn't one of its two cases of stopping. The
  ticket just says that the kernel "stops making room once nobody needs it".
- **Reloading a page that no task maps can end a task.** On 2 frames, one caches a clean page whose only
  reader has exited. The other has an `:immediate` task's unsaved page, and fails silently. `inject_failure`
  on the first ends that task by a write-back, and then drops the clean page anyway. The owner accepted
  such losses for reloads, but here nobody was using the page.
- **A scrub can leave a page in a weakening frame, with a frame free.** On 3 frames, A's own page is watched
  in frame 0, and B (`:immediate`) has the other two, one of which fails silently. The scrub says `watch`
  again, and then ends B, which frees a frame. A's page stays at risk until another scrub or report.

### More on the earlier review's bugs
Its first bug also shows when the failed frames are the next to be handed out, and when they fail silently.
On `Kernel.new(1 << 22)`, write a page, fail frames 1 to 500,000 in either way, and write a second page. The
process peaks at 2.1 GB. With reported failures and no second write, it's 0.1 GB.
