// Many first-in, first-out lists that share one pool of nodes. Adding an item, or removing one from
// anywhere in its list, takes constant time, and an empty list takes four bytes.

// Refers to an item until that item is removed.
pub type Link = distinct u32

// Each list is a ring, so its last node is the one before its head. Node 0 is never used, which
// lets 0 stand for no node. Vacant nodes are chained by `next`.
type Node<T: Plain> { item: T, previous: u32, next: u32 }

pub type Chains<T: Plain> {
  heads: List<u32>,
  nodes: List<Node<T>>,
  vacant: u32,
  pub readonly item_count: Size = 0,
  tags: ProofOnly<List<Tag>>,  // One for each node, for the claims.
}

// The filler occupies node 0, and is never returned.
pub fn Chains.new(count: Size, filler: T) -> Chains<T> {
  claim result.is_valid() and every link: Link { result.chain_of(link) is none }

  Chains {
    heads: List.filled(count, u32(0)),
    nodes: [Node { item: filler, previous: 0, next: 0 }],
    vacant: 0,
    tags: proof_only([untagged()]),
  }
}

// The nodes of removed items are used again, but the pool never shrinks, since that would change
// the links.
pub fn Chains.vacant_count(self) -> Int { @nodes.size - 1 - @item_count }

pub fn Chains.is_empty(self, chain: Int) -> Bool {
  claim if @is_valid() and result {
    every link: Link { @chain_of(link) != chain }
  }

  @heads[chain] == 0
}

pub fn Chains.first(self, chain: Int) -> T? {
  if @is_empty(chain) { none } else { @nodes[@heads[chain]].item }
}

pub fn Chains.second(self, chain: Int) -> T? {
  head = @heads[chain]
  if head == 0 or @is_alone(Link(head)) { none } else { @nodes[@nodes[head].next].item }
}

// Whether the item is the only one in its list.
pub fn Chains.is_alone(self, link: Link) -> Bool {
  claim if @is_valid() and @chain_of(link) is some(chain) {
    result == every other: Link { other == link or @chain_of(other) != chain }
  }

  @nodes[Int(link)].next == u32(link)
}

pub fn Chains.push(edit self, chain: Int, item: T) -> Link {
  claim if (old self).is_valid() {
    @is_valid()
      and (old self).chain_of(result) is none
      and @holds(chain, result, item)
      and only_changed(old self, self, result)
  }

  @item_count += 1
  var at = @vacant
  if at == 0 {
    at = u32(@nodes.size)
    @tags = proof_only(@tags + [untagged()])
    @nodes.push(Node { item, previous: at, next: at })
  } else {
    @vacant = @nodes[at].next
    @nodes[at] = Node { item, previous: at, next: at }
  }

  head = @heads[chain]
  if head == 0 {
    @heads[chain] = at
    @tags = proof_only(retagged(@tags, at, Tag { chain, rank: 0 }))
  } else {
    last = @nodes[head].previous
    @tags = proof_only(retagged(@tags, at, Tag { chain, rank: tag(@tags, last).rank + 1 }))
    @nodes[at].previous = last
    @nodes[at].next = head
    @nodes[last].next = at
    @nodes[head].previous = at
  }

  Link(at)
}

// The link has to be one that was pushed on this chain.
pub fn Chains.remove(edit self, chain: Int, link: Link) {
  claim if (old self).is_valid() and (old self).chain_of(link) == chain {
    @is_valid() and @chain_of(link) is none and only_changed(old self, self, link)
  }

  at = u32(link)
  @tags = proof_only(retagged(@tags, at, untagged()))
  previous = @nodes[at].previous
  next = @nodes[at].next
  @nodes[previous].next = next
  @nodes[next].previous = previous
  if @heads[chain] == at {
    @heads[chain] = if next == at { 0 } else { next }
  }

  @nodes[at].next = @vacant
  @vacant = at
  @item_count -= 1
}

pub fn Chains.pop(edit self, chain: Int) -> T? {
  spec link = (old self).first_link(chain)

  claim if result is none { identical(self, old self) and @is_empty(chain) }
  claim if (old self).is_valid() and result is some(item) {
    @is_valid()
      and (old self).holds(chain, link, item)
      and @chain_of(link) is none
      and only_changed(old self, self, link)
  }

  item = try @first(chain)
  @remove(chain, Link(@heads[chain]))
  item
}

// Which list a node is in, or -1 for none. Ranks rise from a list's first node to its last.
spec data Tag { chain: Int, rank: Int }

spec fn untagged() -> Tag { Tag { chain: -1, rank: 0 } }

spec fn tag(tags: [Tag], at: Int) -> Tag { tags.get(at) else untagged() }

spec fn retagged(tags: [Tag], at: Int, new: Tag) -> [Tag] {
  if 0 <= at < tags.size { tags.with_item_at(at, new) } else { tags }
}

// The list that a link's item is in, unless it has been removed.
pub spec fn Chains.chain_of(self, link: Link) -> Int? {
  chain = tag(@tags, Int(link)).chain
  if chain >= 0 { chain } else { none }
}

pub spec fn Chains.item_at(self, link: Link) -> T? { @nodes.get(Int(link))?.item }

pub spec fn Chains.first_link(self, chain: Int) -> Link { Link(@heads.get(chain) else 0) }

pub spec fn Chains.holds(self, chain: Int, link: Link, item: T) -> Bool {
  @chain_of(link) == chain and identical(@item_at(link), some(item))
}

pub spec fn only_changed<T: Plain>(before: Chains<T>, after: Chains<T>, link: Link) -> Bool {
  every other: Link {
    other == link
      or (after.chain_of(other) == before.chain_of(other)
        and identical(after.item_at(other), before.item_at(other)))
  }
}

// Whether the nodes' pointers agree with their tags.
pub spec fn Chains.is_valid(self) -> Bool {
  opaque

  @tags.size == @nodes.size
    and @nodes.size > 0
    and @tags[0].chain < 0
    and @has_heads()
    and @has_rings()
    and @has_ranks()
    and @has_vacancies()
}

spec fn Chains.next(self, at: Int) -> Int {
  if 0 <= at < @nodes.size { @nodes[at].next } else { 0 }
}

spec fn Chains.previous(self, at: Int) -> Int {
  if 0 <= at < @nodes.size { @nodes[at].previous } else { 0 }
}

// A list's head is its node of lowest rank, and is 0 just if it has no nodes.
spec fn Chains.has_heads(self) -> Bool {
  (every chain, head in @heads { head == 0 or tag(@tags, head).chain == chain })
    and every at, it in @tags {
      it.chain < 0
        or (it.chain < @heads.size
          and @heads[it.chain] != 0
          and (at == @heads[it.chain] or tag(@tags, @heads[it.chain]).rank < it.rank))
    }
}

spec fn Chains.has_rings(self) -> Bool {
  every at, it in @tags {
    it.chain < 0
      or (tag(@tags, @next(at)).chain == it.chain
        and @previous(@next(at)) == at
        and tag(@tags, @previous(at)).chain == it.chain
        and @next(@previous(at)) == at
        and (@heads.get(it.chain) == @next(at) or it.rank < tag(@tags, @next(at)).rank))
  }
}

// A ring skips none of its list's nodes, so no list is in two pieces.
spec fn Chains.has_ranks(self) -> Bool {
  every at, it in @tags {
    every later, other in @tags {
      if it.chain >= 0 and other.chain == it.chain and later != at and it.rank <= other.rank {
        it.rank < tag(@tags, @next(at)).rank <= other.rank
      }
    }
  }
}

// The vacant nodes lead only to each other, and no two lead to the same one.
spec fn Chains.has_vacancies(self) -> Bool {
  @vacant < @tags.size and @tags[@vacant].chain < 0 and every at in 1..@tags.size {
    @tags[at].chain >= 0
      or @next(at) == 0
      or (@next(at) < @tags.size
        and @tags[@next(at)].chain < 0
        and @next(at) != @vacant
        and every other in 1..@tags.size {
          other == at or @tags[other].chain >= 0 or @next(other) != @next(at)
        })
  }
}
