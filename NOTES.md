# Notes

## Open questions about the spec
- **What is a "warning"?** Taken as a signal that a task catches and outlives. A task that doesn't
  catch it is ended.
- **Who chooses between an immediate signal and one on first touch?** Each task does, by its policy.
  The default is on first touch, so a task that never needs the page again lives.
- **When does the machine halt?** Only when the kernel's own memory is destroyed.
- **When is a page "weakening"?** When the caller says so. The package counts no corrected errors.

## Rules that must always hold
1. No task ever reads lost data as though it were good, whether from the damaged page, from a copy
   of it, or from an older version on disk.
2. A clean page with a sound backing copy costs no task its life.
3. A retired page is never handed out again.
4. A retired page is subtracted from usable memory exactly once.
5. Copying a weakening page away changes no byte and harms no task.
6. Every incident has a record, which names all the tasks that suffered and no others.
7. Recovery visits only the damaged page's users, however many other tasks there are.

## Other rules
- A page's users are the tasks that have it in their page tables. A task that maps a file's page but
  hasn't touched it, or hasn't since it was evicted, hears of its loss on a touch, whatever its policy.
- A halt is the one case that visits every task: its record lists every running task. After it, every call
  that would change the kernel fails with `:halted`.
- If no frame is free, moving or reloading a page evicts a clean one, and so takes that one out of its
  own users' page tables too. None of them suffers, or appears in the record.
- An error destroys a whole frame, and not just one cache line of it.
- Running out of memory fails the access and ends no task. Only clean pages are evicted, oldest
  first, so changed pages fill memory until they're synced.
- An access outside a region fails and ends no task.
- Anonymous memory that has never been written has no frame, so it can't be lost.
- A private mapping shows the file's changes, and shares its losses, until the task writes that page.
- A fork inherits its parent's lost pages, and joins an incident's victims only when it touches one.
- A signal stays queued even if its page is restored meanwhile, and `restore` then fails with
  `:not_lost`.
- A restored page of a file counts as changed until it's synced.
- If several of a file's pages are lost, `sync` reports the one that comes first in the file.
- A fork gets none of the signals that are queued for its parent.
- A bad disk block isn't a memory incident, and gets no record of its own.
