# Notes

## Open questions about the spec
None.

## Rules that must always hold
1. No task ever reads lost data as though it were good, whether from the damaged page, from a copy
   of it, or from an older version on disk.
2. A clean page with a sound backing copy costs no task its life.
3. A retired page is never handed out again.
4. A retired page is subtracted from usable memory exactly once.
5. Copying a weakening page away changes no byte and harms no task. Neither that nor an access to good
   data ends anyone, except by a write-back that finds its frame destroyed, which is its own incident.
6. Every incident has a record, which names all the tasks that suffered and no others.
7. Short of a halt, recovery scans no tasks. It follows the reverse links of the damaged page, and of
   any page that it evicts or writes back to make room.
8. With a limit of n, a running machine never has more than n unsaved pages after any call, even one
   that fails.
9. Writing back changes no byte that a task can read, and never puts a destroyed frame's bytes on disk.
10. No call fails for lack of memory while some file's page could be saved or evicted to make room.
11. Neither a write-back nor a count of them or of unsaved pages takes longer as the machine gets more
    pages, files or tasks.
12. Straight after a reboot, every usable frame is free, and no task is running.
13. Until it's rebooted, a halted machine refuses every other call that would change it.
14. Host memory follows the frames that have held data and the pages that tasks have now, however many
    frames have failed or pages have gone. The records and the statuses of ended tasks are extra.
15. On a running machine, `lost_pages` lists exactly the pages that `restore`, through a shared mapping,
    would accept as lost.

## Other rules
- A warning is a signal that a task catches and outlives. A task that doesn't catch it is ended.
- Each task chooses, by its policy, between an immediate signal and one on first touch, the default.
- The machine halts only when the kernel's own memory is destroyed.
- A page is weakening when the caller says so. The package counts no corrected errors.
- Recovery makes room as an access does, so it may evict someone else's page. That visits the page's
  users, who aren't in the record, and whose next read of it may fail with `:out_of_memory`.
- The kernel stops making room once nobody needs it: when a write-back ends the task that wanted the
  frame, every other user of the task's own page that it was going to copy, or every user of one that
  was being moved. A reload that the task's touch had begun is still finished, since other tasks may use
  that page.
- Reloading a clean page may bring another page's loss to light, by a write-back, and that can end the
  other page's users. They pay for that page, whose data was already gone, so rule 2 stands.
- A weakening clean page is dropped if there's no room, so reading it fails with `:out_of_memory` until
  a frame can be had. An unsaved one is saved first.
- A task that catches immediate signals, and finds silent damage by its own touch, gets both
  `:data_lost` and a queued signal. If it has the page at several addresses, it gets a signal for each
  that's in its page table, and then one for the address that it touched, if that wasn't among them.
- `sync` succeeds in spite of a page that's unreadable on disk.
- `restore` doesn't look for silent damage in its page, and fails with `:not_lost` until something else
  has found it.
- A page's users are the tasks that have it in their page tables. A task that maps a file's page but
  hasn't touched it, or hasn't since it was evicted, hears of its loss on a touch, whatever its policy.
- A page that's unsaved at a halt is lost until it's restored. That loss is part of the halt's incident,
  so the reboot adds no record for it.
- A halt is the one incident that visits every task: its record lists every running task.
- A reboot frees frames in the order of their numbers, so its records are in that order too. It doesn't
  look for damage in a frame that was already free.
- A page that was lost or unreadable before a reboot still is, and a lost one names the same incident.
- An unsaved page whose frame was silently destroyed before a halt is lost in the halt's incident. Its
  frame gets the usual record as it's freed.
- An error destroys a whole frame, and not just one cache line of it.
- Running out of memory fails the access and ends no task.
- A clean page's age counts from when it was last read in, saved or moved. An unsaved page's counts from
  when it became unsaved, whatever writes, moves or disk failures follow.
- A limit below 0 fails with `:bad_size`, and the old limit stays.
- A write or a restore whose task is ended in meeting the limit fails with `:data_lost`, even if it had
  written all of its bytes.
- If making room ends every user of the task's own page that was being moved, its record says `retire`,
  with `anonymous` contents and no mappings or victims. The write-back's record names those tasks.
- An access outside a region fails and ends no task.
- A task's addresses aren't used again after an unmap. Once it has mapped about 2^63 bytes in all,
  mapping more fails with `:bad_size`.
- Anonymous memory that has never been written has no frame, so it can't be lost.
- A private mapping shows the file's changes, and shares its losses, until the task writes that page.
- A fork inherits its parent's lost pages, and joins an incident's victims only when it touches one.
- A signal stays queued even if its page is restored meanwhile, and `restore` then fails with
  `:not_lost`.
- A new policy applies to later losses and touches. It sends no signal for a page that's already lost.
- Damage that's found as a frame is freed or evicted is recorded as being in an `unused` frame, with no
  victims. That includes the kernel's own frames, so freeing a destroyed one doesn't halt the machine.
- A restored page of a file counts as changed until it's saved.
- If several of a file's pages are lost, `sync` reports the one that comes first in the file.
- A fork gets none of the signals that are queued for its parent.
- A bad disk block isn't a memory incident, and gets no record of its own.
