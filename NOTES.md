# Notes

## Open questions about the spec
None.

## Rules that must always hold
1. No task ever reads lost data as though it were good, whether from the damaged page, from a copy
   of it, or from an older version on disk.
2. A clean page with a sound backing copy costs no task its life. If a write-back for its reload finds
   another page's loss, the tasks that it ends pay for that other page, whose data was already gone.
3. A retired page is never handed out again.
4. A retired page is subtracted from usable memory exactly once.
5. Copying a weakening page away changes no byte and harms no task. Neither that nor an access to good
   data ends anyone, except by a write-back that finds its frame destroyed, which is its own incident.
6. Every incident has a record, which names all the tasks that suffered and no others.
7. Short of a halt, recovery scans no tasks. It follows the reverse links of the damaged page, and of
   any page that it evicts or writes back to make room.
8. With a limit of n, a running machine never has more than n unsaved pages after any call, even one
   that fails.
9. Writing back changes no byte that a task can read, and never puts a destroyed frame's bytes on disk.
10. No call fails for lack of memory while some file's page could be saved or evicted to make room.
11. Neither a write-back nor a count of them or of unsaved pages takes longer as the machine gets more
    pages, files or tasks.
12. Straight after a reboot, every usable frame is free, and no task is running.
13. Until it's rebooted, a halted machine refuses every other call that would change it.
14. Host memory follows the frames that have held data and the pages that tasks have now, however many
    frames have failed or pages have gone. The records and the statuses of ended tasks are extra.
15. On a running machine, `lost_pages` lists exactly the pages that `restore`, through a shared mapping,
    would accept as lost.

## Other rules
- An error destroys a whole frame, and not just one cache line of it.
- An access that's outside a region, or that runs out of memory, fails and ends no task for that. A page
  that recovery evicted needs a frame again, so its next read may be one that runs out.
- A task's addresses aren't used again after an unmap. Once it has mapped about 2^63 bytes in all,
  mapping more fails with `:bad_size`.
- Anonymous memory that has never been written has no frame, so it can't be lost.
- A private mapping shows the file's changes, and shares its losses, until the task writes that page.
- A fork inherits its parent's lost pages, but none of its queued signals. It joins an incident's victims
  only when it touches one of those pages.
- A task that maps a file's page but hasn't touched it, or hasn't since it was evicted, isn't one of its
  users. It hears of the page's loss on a touch, whatever its policy.
- A new policy applies to later losses and touches. It sends no signal for a page that's already lost.
- A task that catches immediate signals, and finds silent damage by its own touch, gets a signal for each
  address at which its page table has the page. Then it gets one for the address that it touched, if that
  wasn't among them.
- A signal stays queued even if its page is restored meanwhile, and `restore` then fails with `:not_lost`.
- A restored page of a file counts as changed until it's saved.
- If several of a file's pages are lost, `sync` reports the one that comes first in the file.
- A bad disk block isn't a memory incident, and gets no record of its own.
- A clean page's age counts from when it was last read in, saved or moved.
- A limit that's refused leaves the old limit in place.
- A write or a restore whose task is ended in meeting the limit fails, even if it had written all of its
  bytes.
- A reload that a task's touch had begun is finished even if making room ends that task, since other
  tasks may use the page.
- If making room ends every user of a task's own page that was being moved, its record has `anonymous`
  contents, and no mappings or victims. The write-back's record names those tasks.
- Damage that's found as a frame is freed or evicted is recorded as being in an `unused` frame, with no
  victims. That includes the kernel's own frames, so freeing a destroyed one doesn't halt the machine.
- A halt's record lists every running task.
- A reboot frees frames in the order of their numbers, so its records are in that order too. It doesn't
  look for damage in a frame that was already free.
- A reboot adds no record for a page that it loses. Each unsaved one is lost in the halt's incident, even
  if its frame was silently destroyed before, though that frame gets the usual record as it's freed. A
  page that was already lost or unreadable stays so, and a lost one names the same incident.
