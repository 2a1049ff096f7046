// How many pages are unsaved, and when there's no room left.
part of hwpoison

spec fn Kernel.is_within_limit(self) -> Bool {
  if @unsaved_limit is some(limit) { @unsaved.item_count <= limit } else { true }
}

// Whether no frame is free, and no other frame has a file's page.
spec fn Kernel.is_full(self, but: Frame?) -> Bool {
  (every frame: Frame { not @frames.is_free(frame) })
    and every page: FilePage { @cache_of(page) is none or @cache_of(page) == but }
}

// Whether each page that's in memory is in its queue, and the unsaved ones are counted.
spec fn Kernel.queues_match(self) -> Bool {
  are_queued(@files, @evictable, @unsaved) and @unsaved.item_count == unsaved_in(@files)
}

spec fn are_queued(files: [File], clean: Chains<FilePage>, unsaved: Chains<FilePage>) -> Bool {
  opaque

  clean.is_valid() and unsaved.is_valid() and every page: FilePage {
    match files.get(Int(page.file))?.blocks.get(page.index) {
      some(:clean(_, link)) => clean.holds(0, link, page)
      some(:dirty(_, link) | :unbacked(_, link)) => unsaved.holds(0, link, page)
      else => true
    }
  }
}

spec fn unsaved_in(files: [File]) -> Int {
  files.sum(file => file.blocks.count(block => block is :dirty(_, _) | :unbacked(_, _)))
}
