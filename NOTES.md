# Notes

## Open questions about the spec
- **What is a "warning"?** Taken as a signal that a task catches and outlives. A task that doesn't
  catch it is ended.
- **Who chooses between an immediate signal and one on first touch?** Each task does, by its policy.
  The default is on first touch, so a task that never needs the page again lives.
- **When does the machine halt?** Only when the kernel's own memory is destroyed.
- **When is a page "weakening"?** When the caller says so. The package counts no corrected errors.
- **May recovery evict someone else's page?** If no frame is free, moving or reloading a page evicts the
  oldest clean one. That visits its users, who may be every task (10 ms for a million). They aren't in
  the record, but if no other frame can be had, their next read of it fails with `:out_of_memory`. The
  alternative is to `drop` or `watch` whenever no frame is free, which leaves more data in weak frames.
- **Should a weakening clean page be dropped if there's no room?** It is, so reading it fails with
  `:out_of_memory` until a frame can be had. The alternative is to `watch` it, so that it stays readable.
- **Can one loss bring both kinds of signal?** A task that catches immediate signals, and finds silent
  damage by its own touch, gets `:data_lost` and a queued signal too. The alternative is to queue none
  for that address, but only the signal says which address to restore.
- **Should `sync` report a page that's unreadable on disk?** It succeeds, since no unsaved change was
  lost. The alternative is to fail with `:disk_error` until the page is restored.
- **Should `restore` look for silent damage?** It doesn't, and fails with `:not_lost` until something
  else has found it. The alternative is to treat it as a touch, which may end the page's users.

## Rules that must always hold
1. No task ever reads lost data as though it were good, whether from the damaged page, from a copy
   of it, or from an older version on disk.
2. A clean page with a sound backing copy costs no task its life.
3. A retired page is never handed out again.
4. A retired page is subtracted from usable memory exactly once.
5. Copying a weakening page away changes no byte and harms no task.
6. Every incident has a record, which names all the tasks that suffered and no others.
7. Short of a halt, recovery scans no tasks. It follows the reverse links of the damaged page, and of
   any clean page that it evicts to make room.

## Other rules
- A page's users are the tasks that have it in their page tables. A task that maps a file's page but
  hasn't touched it, or hasn't since it was evicted, hears of its loss on a touch, whatever its policy.
- A halt is the one case that visits every task: its record lists every running task. After it, every call
  that would change the kernel fails with `:halted`.
- An error destroys a whole frame, and not just one cache line of it.
- Running out of memory fails the access and ends no task. Only clean pages are evicted, oldest
  first, so changed pages fill memory until they're synced. A page's age counts from when it was last
  read in, synced or moved.
- An access outside a region fails and ends no task.
- A task's addresses aren't used again after an unmap. Once it has mapped about 2^63 bytes in all,
  mapping more fails with `:bad_size`.
- Anonymous memory that has never been written has no frame, so it can't be lost.
- A private mapping shows the file's changes, and shares its losses, until the task writes that page.
- A fork inherits its parent's lost pages, and joins an incident's victims only when it touches one.
- A signal stays queued even if its page is restored meanwhile, and `restore` then fails with
  `:not_lost`.
- A new policy applies to later losses and touches. It sends no signal for a page that's already lost.
- Damage that's found as a frame is freed or evicted is recorded as being in an `unused` frame, with no
  victims. That includes the kernel's own frames, so freeing a destroyed one doesn't halt the machine.
- A restored page of a file counts as changed until it's synced.
- If several of a file's pages are lost, `sync` reports the one that comes first in the file.
- A fork gets none of the signals that are queued for its parent.
- A bad disk block isn't a memory incident, and gets no record of its own.
