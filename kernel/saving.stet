// Putting unsaved pages on disk. A file's page is unsaved if it's in memory, and is changed or has
// a bad copy on disk.
part of hwpoison

pub fn Kernel.unsaved_pages(self) -> Size { @unsaved_count }

// How many pages have been saved so far, by any means. Creating a file saves none.
pub fn Kernel.disk_writes(self) -> Int { @saved_count }

// Limits how many pages the whole machine may have unsaved. Whenever there are more, starting now,
// the oldest are written back, and stay in memory. A new kernel has no limit.
pub fn Kernel.set_unsaved_limit(edit self, limit: Int?) fails Error {
  @check_up()
  if limit is some(count) and count < 0 { fail Error.bad_size }
  @unsaved_limit = limit
  @meet_limit()
}

fn Kernel.meet_limit(edit self) {
  limit = @unsaved_limit else return
  while @unsaved_count > limit {
    @write_back(@unsaved.first(0) else panic("every unsaved page is in the queue"), :write_back)
  }
}

// Saves a page, unless its frame turns out to be destroyed. That loss may end its users.
fn Kernel.write_back(edit self, page: FilePage, discovery: Discovery) {
  :dirty(frame, _) | :unbacked(frame, _) = @block(page) else panic("only unsaved pages are saved")
  if not @ram.is_broken(frame) { return @save(page, frame) }
  id = @record(frame, @contents_of(frame), discovery)
  @lose(frame, id)
  @retire(frame)
}

fn Kernel.save(edit self, page: FilePage, frame: Frame) {
  claim if (old self).is_valid() and (old self).cache_of(page) == frame {
    @is_valid() and @keeps_data(old self) and @is_backed(page)
  }

  claim every other: FilePage {
    other == page or @block_of(other) == (old self).block_of(other)
  }

  @files[Int(page.file)].disk.write(page.index, 0, @ram.page(frame))
  @saved_count += 1
  @set_clean(page, frame)
}
