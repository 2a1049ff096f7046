// Bytes that are divided into pages, as memory and each file on disk are.

// The largest is a gigantic page of 1 GiB.
pub type PageSize = Int where 1 <= it <= 1 << 30

pub type Pages { bytes: List<u8>, pub readonly page_size: PageSize }
  claim @bytes.size % @page_size == 0

// The contents are padded with zeros to a whole number of pages.
pub fn Pages.new(contents: [u8], page_size: PageSize) -> Pages {
  claim result.page_size == page_size
  claim every index: Size {
    every offset in 0..page_size {
      result.byte(index, offset) == (contents.get(index * page_size + offset) else 0)
    }
  }

  var bytes = List.filled(contents.size.ceil_div(page_size) * page_size, u8(0))
  bytes[..contents.size].copy_from(contents)
  Pages { bytes, page_size }
}

pub fn Pages.count(self) -> Size { @bytes.size / @page_size }

// Adds a page of zeros at the end.
pub fn Pages.add_page(edit self) {
  claim only_changed(old self, self, -1) and @count() == old @count() + 1
  claim every offset: Int { @byte(old @count(), offset) == 0 }

  @bytes.grow_by(@page_size, 0)
}

pub fn Pages.page(self, index: Int) -> [u8] {
  claim result.size == @page_size
  claim every offset in 0..@page_size { result[offset] == @byte(index, offset) }

  @bytes[index * @page_size..][..@page_size]
}

pub fn Pages.write(edit self, index: Int, start: Int, bytes: [u8]) {
  require 0 <= start <= @page_size - bytes.size
  claim only_changed(old self, self, index)
  claim every offset: Int {
    @byte(index, offset) == (bytes.get(offset - start) else (old self).byte(index, offset))
  }

  @bytes[index * @page_size..][start..start + bytes.size].copy_from(bytes)
}

pub fn Pages.fill(edit self, index: Int, byte: u8) {
  claim only_changed(old self, self, index)
  claim every offset in 0..@page_size { @byte(index, offset) == byte }

  @bytes[index * @page_size..][..@page_size].fill(byte)
}

pub fn Pages.invert(edit self, index: Int) {
  claim only_changed(old self, self, index)

  for edit byte in @bytes[index * @page_size..][..@page_size] { byte = ~byte }
}

pub fn Pages.copy_page(edit self, from: Int, to: Int) {
  claim only_changed(old self, self, to)
  claim every offset: Int { @byte(to, offset) == (old self).byte(from, offset) }

  @bytes.copy_items(from * @page_size, to * @page_size, @page_size)
}

// This is 0 for a byte that doesn't exist.
pub spec fn Pages.byte(self, index: Int, offset: Int) -> u8 {
  opaque

  claim (index >= 0 and 0 <= offset < @page_size) or result == 0

  if index >= 0 and 0 <= offset < @page_size {
    @bytes.get(index * @page_size + offset) else 0
  } else {
    0
  }
}

pub spec fn only_changed(before: Pages, after: Pages, index: Int) -> Bool {
  after.page_size == before.page_size and every other: Int {
    every offset: Int {
      other == index or after.byte(other, offset) == before.byte(other, offset)
    }
  }
}
