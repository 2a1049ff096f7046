// Many first-in, first-out lists that share one pool of nodes. Adding an item, or removing one from
// anywhere in its list, takes constant time, and an empty list takes four bytes.

// Refers to an item until that item is removed.
pub type Link = distinct u32

// Each list is a ring, so its last node is the one before its head. Node 0 is never used, which
// lets 0 stand for no node. Vacant nodes are chained by `next`.
type Node<T: Plain> { item: T, previous: u32, next: u32 }

pub type Chains<T: Plain> { heads: List<u32>, nodes: List<Node<T>>, vacant: u32 }

// The filler occupies node 0, and is never returned.
pub fn Chains.new(count: Size, filler: T) -> Chains<T> {
  Chains {
    heads: List.filled(count, u32(0)),
    nodes: [Node { item: filler, previous: 0, next: 0 }],
    vacant: 0,
  }
}

pub fn Chains.is_empty(self, chain: Int) -> Bool { @heads[chain] == 0 }

pub fn Chains.first(self, chain: Int) -> T? {
  if @is_empty(chain) { none } else { @nodes[@heads[chain]].item }
}

// Whether the item is the only one in its list.
pub fn Chains.is_alone(self, link: Link) -> Bool { @nodes[Int(link)].next == u32(link) }

pub fn Chains.push(edit self, chain: Int, item: T) -> Link {
  var at = @vacant
  if at == 0 {
    at = u32(@nodes.size)
    @nodes.push(Node { item, previous: at, next: at })
  } else {
    @vacant = @nodes[at].next
    @nodes[at] = Node { item, previous: at, next: at }
  }

  head = @heads[chain]
  if head == 0 {
    @heads[chain] = at
  } else {
    last = @nodes[head].previous
    @nodes[at].previous = last
    @nodes[at].next = head
    @nodes[last].next = at
    @nodes[head].previous = at
  }

  Link(at)
}

// The link has to be one that was pushed on this chain.
pub fn Chains.remove(edit self, chain: Int, link: Link) {
  at = u32(link)
  previous = @nodes[at].previous
  next = @nodes[at].next
  @nodes[previous].next = next
  @nodes[next].previous = previous
  if @heads[chain] == at {
    @heads[chain] = if next == at { 0 } else { next }
  }

  @nodes[at].next = @vacant
  @vacant = at
}

pub fn Chains.pop(edit self, chain: Int) -> T? {
  item = try @first(chain)
  @remove(chain, Link(@heads[chain]))
  item
}
