# Notes

## Open questions about the spec
- **What is a "warning"?** Taken as a signal that a task catches and outlives. A task that doesn't
  catch it is ended.
- **Who chooses between an immediate signal and one on first touch?** Each task does, by its policy.
  The default is on first touch, so a task that never needs the page again lives.
- **When does the machine halt?** Only when the kernel's own memory is destroyed.
- **When is a page "weakening"?** When the caller says so. The package counts no corrected errors.

## Rules that must always hold
1. No task ever reads lost data as though it were good, whether from the damaged page, from a copy
   of it, or from an older version on disk.
2. A clean page with a sound backing copy costs no task its life.
3. A retired page is never handed out again.
4. A retired page is subtracted from usable memory exactly once.
5. Copying a weakening page away changes no byte and harms no task.
6. Every incident has a record, which names all the tasks that suffered and no others.
7. Recovery visits only the damaged page's users, however many other tasks there are.
