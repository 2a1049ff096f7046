// Putting unsaved pages on disk. A file's page is unsaved if it's in memory, and is changed or has
// a bad copy on disk.
part of hwpoison

pub fn Kernel.unsaved_pages(self) -> Size { @unsaved_count }

// How many pages have been saved so far, by any means. Creating a file saves none.
pub fn Kernel.disk_writes(self) -> Int { @saved_count }

fn Kernel.save(edit self, page: FilePage, frame: Frame) {
  claim if (old self).is_valid() and (old self).cache_of(page) == frame {
    @is_valid() and @keeps_data(old self) and @is_backed(page)
  }

  claim every other: FilePage {
    other == page or @block_of(other) == (old self).block_of(other)
  }

  @files[Int(page.file)].disk.write(page.index, 0, @ram.page(frame))
  @saved_count += 1
  @set_clean(page, frame)
}
