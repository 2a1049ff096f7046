// What each call that's meant to change the kernel's data does to it.
part of hwpoison

// Whether a new task has just what another had, including its losses, and nothing else has changed.
spec fn Kernel.has_forked(self, before: Kernel, parent: TaskId, child: TaskId) -> Bool {
  Int(child) == before.tasks.size
    and @is_running(child)
    and @keeps_files(before, but: none)
    and every user: User {
      @copies_page(
        user,
        before,
        if user.task == child { User { task: parent, page: user.page } } else { user },
      )
    }
}

// Whether a task has a new region, with no pages of its own, and nothing else has changed.
spec fn Kernel.has_mapped(
  self,
  before: Kernel,
  task: TaskId,
  address: Int,
  page_count: Int,
  source: Source,
) -> Bool {
  region = Region { first_page: address / @page_size(), page_count, source }
  address % @page_size() == 0 and @keeps_files(before, but: none) and every user: User {
    if user.task == task and region.covers(user.page) {
      before.region_of(user) is none and @region_of(user) == region and not @has_own_copy(user)
    } else {
      @keeps_page(before, user)
    }
  }
}

spec fn Kernel.has_unmapped(self, before: Kernel, task: TaskId, region: Region) -> Bool {
  @keeps_files(before, but: none) and every user: User {
    if user.task == task and region.covers(user.page) {
      @region_of(user) is none
    } else {
      @keeps_page(before, user)
    }
  }
}

// Whether a new file has these contents, followed by zeros, and nothing else has changed.
spec fn Kernel.has_created(self, before: Kernel, file: FileId, contents: [u8]) -> Bool {
  Int(file) == before.files.size and @keeps_memory(before, but: none) and every page: FilePage {
    start = page.index * @page_size()
    if page.file == file and 0 <= start < contents.size {
      @is_backed(page) and every offset in 0..@page_size() {
        @file_byte(page, offset) == (contents.get(start + offset) else 0)
      }
    } else {
      @keeps_file_page(before, page)
    }
  }
}

// Whether the pages that had their only copy in a frame are lost, and nothing else has changed.
spec fn Kernel.has_destroyed(self, before: Kernel, frame: Frame) -> Bool {
  (every user: User {
    if not @is_running(user.task) {
      true
    } else if before.maps(user, frame) and before.has_own_copy(user) {
      @region_of(user) == before.region_of(user)
        and @has_own_copy(user)
        and every offset: Int { @own_byte(user, offset) is none }
    } else {
      @keeps_page(before, user)
    }
  })
    and every page: FilePage {
      if before.cache_of(page) == frame and not before.is_backed(page) {
        every offset: Int { @file_byte(page, offset) is none }
      } else {
        @keeps_file_page(before, page)
      }
    }
}

// Whether a file's page now has only its copy in memory, if any, and nothing else has changed. If
// the limit had been reached, that copy may have been saved again.
spec fn Kernel.has_spoiled(self, before: Kernel, page: FilePage) -> Bool {
  @keeps_memory(before, but: none)
    and @keeps_files(before, but: page)
    and (not @is_backed(page)
      or (before.unsaved_limit is some(it) and before.unsaved.item_count >= it))
    and every offset: Int {
      @file_byte(page, offset)
        == if before.cache_of(page) is some(frame) and not before.is_destroyed(frame) {
          before.file_byte(page, offset)
        } else {
          none
        }
    }
}

// Whether a page that was lost now has these contents, and nothing else has changed.
spec fn Kernel.has_restored(self, before: Kernel, user: User, contents: [u8]) -> Bool {
  before.region_of(user) is some(region)
    and before.task_byte(user, 0) is none
    and contents.size == @page_size()
    and @changes_only(before, user, region)
    and every at, byte in contents { @task_byte(user, at) == byte }
}

// The same, for a page of a file whose restorer was then ended.
spec fn Kernel.has_restored_file(self, before: Kernel, user: User, contents: [u8]) -> Bool {
  before.region_of(user) is some(region)
    and region.is_shared()
    and region.shown(user.page) is some(page)
    and before.file_byte(page, 0) is none
    and not @is_running(user.task)
    and @keeps_memory(before, but: none)
    and @keeps_files(before, but: page)
    and every at, byte in contents { @file_byte(page, at) == byte }
}

// Whether the first `count` of these bytes have been written, and no other data has changed.
spec fn Kernel.has_written(self, before: Kernel, write: Write, count: Int) -> Bool {
  opaque

  (every user: User {
    if not @is_running(user.task) {
      true
    } else if user.task == write.task
        and not write.region.is_shared()
        and write.reaches(user.page, count) {
      @region_of(user) == before.region_of(user)
        and @has_own_copy(user)
        and every offset in 0..write.page_size {
          before.task_byte(user, offset) is some(byte)
            and @own_byte(user, offset) == (write.byte(user.page, offset, count) else byte)
        }
    } else {
      @keeps_page(before, user)
    }
  })
    and every page: FilePage {
      if write.region.source == :file(page.file, :shared)
          and write.reaches(write.region.first_page + page.index, count) {
        every offset in 0..write.page_size {
          before.file_byte(page, offset) is some(byte)
            and @file_byte(page, offset)
              == (write.byte(write.region.first_page + page.index, offset, count) else byte)
        }
      } else {
        @keeps_file_page(before, page)
      }
    }
}

spec data Write { task: TaskId, region: Region, page_size: Int, address: Int, bytes: List<u8> }

// Where a page starts, among the write's bytes.
spec fn Write.start_of(self, page: Int) -> Int {
  opaque

  page * @page_size - @address
}

spec fn Write.reaches(self, page: Int, count: Int) -> Bool {
  count > 0 and -@page_size < @start_of(page) < count
}

spec fn Write.byte(self, page: Int, offset: Int, count: Int) -> u8? {
  at = @start_of(page) + offset
  if at < count { @bytes.get(at) } else { none }
}

// Whether a file's page has a sound copy on disk, unless it has none anywhere.
spec fn Kernel.has_nothing_to_save(self, page: FilePage) -> Bool {
  @is_backed(page) or @file_byte(page, 0) is none
}

// Whether a file's page has a sound copy on disk, unless that had gone bad with none in memory.
spec fn Kernel.has_synced(self, before: Kernel, page: FilePage) -> Bool {
  @is_backed(page) or before.block_of(page) is none | some(:unreadable)
}

// Whether no data has changed but a task's page, which is a file's if its region is shared.
spec fn Kernel.changes_only(self, before: Kernel, user: User, region: Region) -> Bool {
  @can_touch(user, region)
    and @has_only_stopped_tasks(before)
    and if region.is_shared() {
      @keeps_memory(before, but: none) and @keeps_files(before, but: region.shown(user.page))
    } else {
      @keeps_memory(before, but: user) and @keeps_files(before, but: none) and @has_own_copy(user)
    }
}

// Whether each task that's still running is as it was.
spec fn Kernel.has_only_stopped_tasks(self, before: Kernel) -> Bool {
  @tasks.size == before.tasks.size and every at, task in @tasks {
    task.status is not :running or task.is_like(before.tasks[at])
  }
}

// Whether a task is as it was, apart from its page table and its signals.
spec fn Task.is_like(self, before: Task) -> Bool {
  @status == before.status and identical(@layout, before.layout)
}

// Whether memory is empty, the pages that were only there are lost in the last incident before the
// reboot, and the files are otherwise as they were.
spec fn Kernel.has_rebooted(self, before: Kernel) -> Bool {
  (every frame: Frame { @owner(frame) is :nobody })
    and (every user: User { @entry(user) is none })
    and every page: FilePage { @has_discarded(before, page) }
}

spec fn Kernel.has_discarded(self, before: Kernel, page: FilePage) -> Bool {
  match before.block_of(page) {
    some(:clean(_, _)) => @block_of(page) is some(:on_disk)
    some(:dirty(_, _) | :unbacked(_, _)) =>
      @block_of(page) is some(:lost(id)) and Int(id) == before.incidents.size - 1
    else => @block_of(page) == before.block_of(page)
  }
}
