// How the kernel's tables agree with each other.
part of hwpoison

// This holds between any two calls.
spec fn Kernel.is_valid(self) -> Bool {
  @is_consistent() and every frame: Frame { not @is_stray(frame) }
}

// Whether the kernel is valid, and a running task has this page in this region.
spec fn Kernel.can_touch(self, user: User, region: Region) -> Bool {
  @is_valid() and @is_running(user.task) and @region_of(user) == region
}

// This also holds while a file's page is on its way into a frame, or out of one.
spec fn Kernel.is_consistent(self) -> Bool {
  @links_match() and @owners_match() and @blocks_match() and @entries_match() and @disks_match()
}

// Each page table entry has a reverse link from its frame, and there are no other links.
spec fn Kernel.links_match(self) -> Bool {
  @users.is_valid()
    and (every user: User { @has_link(user) })
    and every link: Link { @has_entry(link) }
}

spec fn Kernel.has_link(self, user: User) -> Bool {
  if @entry(user) is some(:present(it)) { @users.holds(Int(it.frame), it.link, user) } else { true }
}

spec fn Kernel.has_entry(self, link: Link) -> Bool {
  frame = @users.chain_of(link) else return true
  user = @users.item_at(link) else return false
  @entry(user) is some(:present(it)) and Int(it.frame) == frame and it.link == link
}

// A frame that has an owner is neither free nor retired.
spec fn Kernel.owners_match(self) -> Bool {
  every frame: Frame { @owner(frame) is :nobody or @frames.is_in_use(frame) }
}

// A file's page is only cached in a frame that it owns.
spec fn Kernel.blocks_match(self) -> Bool {
  every page: FilePage {
    if @cache_of(page) is some(frame) { @owner(frame) == :file(page) }
  }
}

// A page that's marked as clean has the same bytes as the disk, unless its frame is destroyed.
spec fn Kernel.disks_match(self) -> Bool {
  (every file in @files { file.disk.page_size == @page_size() }) and every page: FilePage {
    if @block_of(page) is some(:clean(frame, _)) { @matches_disk(frame, page) }
  }
}

spec fn Kernel.matches_disk(self, frame: Frame, page: FilePage) -> Bool {
  every offset: Int {
    if @ram.byte(frame, offset) is some(byte) { byte == @disk_byte(page, offset) }
  }
}

// A page table only has the task's own memory, or the page of a file that's mapped at that address.
spec fn Kernel.entries_match(self) -> Bool {
  every user: User { @fits_region(user) }
}

spec fn Kernel.fits_region(self, user: User) -> Bool {
  entry = @entry(user) else return true
  region = @region_of(user) else return false
  :present(mapping) = entry else return not region.is_shared()
  match @owner(mapping.frame) {
    :anonymous => not region.is_shared()
    :file(page) => region.shown(user.page) == page
    :nobody | :kernel => false
  }
}

// Whether a frame belongs to a file's page that isn't cached there.
spec fn Kernel.is_stray(self, frame: Frame) -> Bool {
  @owner(frame) is :file(page) and @cache_of(page) != frame
}

// These look things up as the code does, but have an answer for every argument.

spec fn Kernel.is_running(self, task: TaskId) -> Bool {
  @tasks.get(Int(task)) is some(it) and it.status is :running
}

spec fn Kernel.policy_of(self, task: TaskId) -> Policy? { @tasks.get(Int(task))?.policy }

spec fn Kernel.entry(self, user: User) -> Entry? {
  @tasks.get(Int(user.task))?.pages.get(user.page)
}

spec fn Kernel.maps(self, user: User, frame: Frame) -> Bool {
  @entry(user) is some(:present(mapping)) and mapping.frame == frame
}

spec fn Kernel.region_of(self, user: User) -> Region? {
  (try @tasks.get(Int(user.task))).layout.region_of(user.page)
}

spec fn Kernel.region_at(self, task: TaskId, address: Int) -> Region? {
  (try @tasks.get(Int(task))).layout.region_of(address.floor_div(@page_size()))
}

spec fn Kernel.owner(self, frame: Frame) -> Owner { @owners.get(Int(frame)) else :nobody }

spec fn Kernel.block_of(self, page: FilePage) -> Block? {
  @files.get(Int(page.file))?.blocks.get(page.index)
}

spec fn Kernel.cache_of(self, page: FilePage) -> Frame? {
  if @block_of(page) is some(:clean(frame, _) | :dirty(frame, _) | :unbacked(frame, _)) {
    frame
  } else {
    none
  }
}

spec fn Kernel.is_unsaved_in(self, page: FilePage, frame: Frame) -> Bool {
  @block_of(page) is some(:dirty(it, _) | :unbacked(it, _)) and it == frame
}

spec fn Region.shown(self, page: Int) -> FilePage? {
  :file(file, _) = @source else return none
  if @covers(page) { FilePage { file, index: page - @first_page } } else { none }
}
