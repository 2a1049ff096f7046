// Files on a simulated disk, and the cache of their pages.
part of hwpoison

pub type FileId = distinct Int

pub data FilePage { file: FileId, index: Int }

// Writes to a shared mapping change the file. Writes to a private one change the task's own copy.
pub type Sharing = shared | private

type File { disk: Pages, blocks: List<Block> }

// Where the current version of a file's page is. A link is its place in the eviction queue if it's
// clean, and else in the queue of unsaved pages.
type Block =
  | on_disk
  | clean(Frame, Link)  // In memory and on disk.
  | dirty(Frame, Link)
  | unbacked(Frame, Link)  // Only in memory, since its copy on disk went bad.
  | unreadable  // Its copy on disk went bad while it wasn't in memory.
  | lost(IncidentId)  // Its only copy was destroyed. The disk's is older, and mustn't be served.

fn Block.is_unsaved(self) -> Bool { self is :dirty(_, _) | :unbacked(_, _) }

// Puts a file on the disk. It's padded with zeros to a whole number of pages.
pub fn Kernel.create_file(edit self, contents: [u8]) -> FileId fails Error {
  claim if succeeds and (old self).is_valid() { @has_created(old self, result, contents) }

  @check_up()
  disk = Pages.new(contents, @page_size())
  blocks = List.filled(disk.count(), Block.on_disk)
  @files.push(File { disk, blocks })
  FileId(@files.size - 1)
}

// Writes a file's changes to disk, which makes its pages clean again. If any of its pages was lost
// in memory, it writes the others and then fails, each time that it's called. It doesn't report a
// page that's only unreadable on disk.
pub fn Kernel.sync(edit self, file: FileId) fails Error {
  claim if (old self).is_valid() and not old @is_halted {
    every index: Int { @has_nothing_to_save(FilePage { file, index }) }
  }

  // It never reports success for a file that lost a page in memory.
  claim if succeeds and (old self).is_valid() {
    every index: Int { @has_synced(old self, FilePage { file, index }) }
  }

  @check_file(file)
  var first_loss: IncidentId? = none
  for index in 0..@files[Int(file)].blocks.size {
    invariant if (old self).is_valid() { @preserves(old self) and @spares_the_whole(old self) }
    invariant if (old self).is_valid() {
      every it: Int {
        index <= it < (old @files)[Int(file)].blocks.size
          or @has_nothing_to_save(FilePage { file, index: it })
      }
    }

    invariant if (old self).is_valid() and first_loss is none {
      every it: Int {
        at = FilePage { file, index: it }
        if 0 <= it < index {
          @has_synced(old self, at)
        } else {
          @block_of(at) == (old self).block_of(at)
        }
      }
    }

    page = FilePage { file, index }
    if @block(page).is_unsaved() { @write_back(page, :sync) }
    if first_loss is none and @block(page) is :lost(id) { first_loss = id }
  }

  if first_loss is some(id) { fail Error.data_lost(id) }
}

// Returns the numbers of a file's pages that are known to be lost, lowest first, for `restore` to
// mend. It doesn't look for silent damage. A halted machine answers too, and its unsaved pages
// aren't lost until it's rebooted.
pub fn Kernel.lost_pages(self, file: FileId) -> List<Int> fails Error {
  claim if 0 <= Int(file) < @files.size { succeeds } else { fails :no_such_file }
  claim if succeeds {
    (every at in 1..result.size { result[at - 1] < result[at] }) and every index: Int {
      result.has(index) == @needs_restoring(FilePage { file, index })
    }
  }

  blocks = (@files.get(Int(file)) else fail Error.no_such_file).blocks
  var lost = List<Int>()
  for index, block in blocks {
    if block is :lost(_) | :unreadable { lost.push(index) }
  }

  lost
}

// Spoils a page's copy on disk, until it's next written. The kernel learns of it at once.
pub fn Kernel.inject_disk_failure(edit self, page: FilePage) fails Error {
  claim if succeeds and (old self).is_valid() { @has_spoiled(old self, page) }
  claim @only_write_backs_harm(old self)

  // If the page's frame was destroyed already, this is what loses its data.
  claim if (old self).is_valid()
      and not ((old self).cache_of(page) is some(frame) and (old self).is_destroyed(frame)) {
    @spares_the_whole(old self)
  }

  @check_file(page.file)
  if not 0 <= page.index < @files[Int(page.file)].blocks.size { fail Error.no_such_page }
  @files[Int(page.file)].disk.fill(page.index, 0xee)
  match @block(page) {
    :on_disk => @set_block(page, :unreadable)
    :clean(frame, _) => {
      @set_unsaved(page, frame, is_changed: false)
      prove if (old self).is_valid() { @is_valid() and @has_spoiled(old self, page) }
      prove if (old self).is_valid() and not (old self).is_destroyed(frame) {
        @loses_nothing(old self)
      }

      @meet_limit()
    }
    :dirty(_, _) | :unbacked(_, _) | :unreadable | :lost(_) => {}
  }
}

// Returns the frame that caches a file's page, if one does.
pub fn Kernel.cached_frame(self, page: FilePage) -> Frame? {
  claim result == @cache_of(page)
  claim if @is_valid() and result is some(frame) {
    @frames.is_in_use(frame) and not @is_retired(frame)
  }

  match try @files.get(Int(page.file))?.blocks.get(page.index) {
    :clean(frame, _) | :dirty(frame, _) | :unbacked(frame, _) => frame
    :on_disk | :unreadable | :lost(_) => none
  }
}

fn Kernel.check_file(self, file: FileId) {
  @check_up()
  if not 0 <= Int(file) < @files.size { fail Error.no_such_file }
}

fn Kernel.block(self, page: FilePage) -> Block { @files[Int(page.file)].blocks[page.index] }

// Every change to a block goes through this, which takes the page out of any queue that it's
// leaving. A page that stays unsaved keeps its place, and so its age.
fn Kernel.set_block(edit self, page: FilePage, block: Block) {
  claim @block_of(page) == block and @has_same_blocks(old self, but: page)
  claim if (old self).queues_match() and block is :on_disk | :unreadable | :lost(_) {
    @queues_match()
  }

  match replace(edit @files[Int(page.file)].blocks[page.index], block) {
    :clean(_, link) => @evictable.remove(0, link)
    :dirty(_, link) | :unbacked(_, link) => if not block.is_unsaved() { @unsaved.remove(0, link) }
    :on_disk | :unreadable | :lost(_) => {}
  }
}

fn Kernel.set_clean(edit self, page: FilePage, frame: Frame) {
  claim @block_of(page) is some(:clean(it, _))
    and it == frame
    and @has_same_blocks(old self, but: page)

  link = @evictable.push(0, page)
  @set_block(page, :clean(frame, link))
}

fn Kernel.set_unsaved(edit self, page: FilePage, frame: Frame, is_changed: Bool) {
  claim @is_unsaved_in(page, frame) and @has_same_blocks(old self, but: page)

  link = match @block(page) {
    :dirty(_, place) | :unbacked(_, place) => place
    :on_disk | :clean(_, _) | :unreadable | :lost(_) => @unsaved.push(0, page)
  }

  @set_block(page, if is_changed { :dirty(frame, link) } else { :unbacked(frame, link) })
}

fn Kernel.move_unsaved(edit self, page: FilePage, frame: Frame) {
  claim @is_unsaved_in(page, frame) and @has_same_blocks(old self, but: page)

  match @block(page) {
    :dirty(_, link) => @set_block(page, :dirty(frame, link))
    :unbacked(_, link) => @set_block(page, :unbacked(frame, link))
    :on_disk | :clean(_, _) | :unreadable | :lost(_) => panic("that page isn't unsaved")
  }
}

// Returns the frame that caches a page, after reading it from disk if need be.
fn Kernel.cache(edit self, task: TaskId, page: FilePage) -> Frame {
  claim if (old self).is_valid() and (old self).is_running(task) {
    @preserves(old self)
      and @has_no_new_entry(old self)
      and (fails or (@cache_of(page) == result and @is_running(task)))
  }

  claim @is_fair_call(old self, task, if fails error { error } else { none })

  if @cached_frame(page) is some(frame) { return frame }
  frame = @allocate_for(task, :file(page))
  @read_disk(page, frame)
  @set_clean(page, frame)
  frame
}

fn Kernel.read_disk(edit self, page: FilePage, frame: Frame) {
  // In any other state, the disk's version may not be the current one.
  require @block(page) is :on_disk
  claim ram.only_changed(old @ram, @ram, frame)
  claim if (old self).disks_match() {
    every offset: Int { @ram.byte(frame, offset) == @disk_byte(page, offset) }
  }

  @ram.write(frame, 0, @files[Int(page.file)].disk.page(page.index))
}
