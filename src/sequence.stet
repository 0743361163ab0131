// A doubly linked list whose items can be found by id, so that a hole in the middle of a document
// can be filled, grow and shrink without moving what comes after it.
import idmap { IdMap }

// A weight is an estimate of memory, in bytes.
pub trait Weighted { weight(self) -> Int }

pub type Link<T> { item: T, previous: Id<T>?, next: Id<T>? }
pub type Id<T> = idmap.Id<Link<T>>

// To a proof, it's the plain list `items`, in which each item has its id at the same place in
// `ids`.
pub type Sequence<T: Weighted> {
  links: IdMap<Link<T>>,
  pub readonly first: Id<T>?,
  pub readonly last: Id<T>?,
  pub readonly weight: Int,  // of all the items together
  pub readonly ids: ProofOnly<List<Id<T>>>,
  pub readonly items: ProofOnly<List<T>>,
}
  claim @ids.size == @items.size and @ids.size == @links.size()
  claim @first == @ids.first() and @last == @ids.last()
  claim every later in 0..@ids.size {
    every earlier in 0..later { @ids[earlier] != @ids[later] }
  }
  claim every id: Id<T> { @links.has(id) == @ids.has(id) }
  claim every at in 0..@ids.size {
    @links.get(@ids[at]) is some(link)
      and identical(link.item, @items[at])
      and link.previous == @ids.get(at - 1)
      and link.next == @ids.get(at + 1)
  }

pub spec fn Sequence.position(self, id: Id<T>) -> Int { @ids.find(id) else @ids.size }

pub fn of_one<T: Owned + Weighted>(take item: T) -> Sequence<T> {
  claim identical(result.items, [item])

  spec only = item
  weight = item.weight()
  var links = IdMap<Link<T>>.new()
  first = links.add(Link { item, previous: none, next: none })
  Sequence {
    links,
    first,
    last: first,
    weight,
    ids: proof_only([first]),
    items: proof_only([only]),
  }
}

pub fn Sequence.size(self) -> Size {
  claim result == @items.size

  @links.size()
}

// An id finds nothing once its item has been removed.
pub fn Sequence.has(self, id: Id<T>) -> Bool {
  claim result == @ids.has(id)

  @links.has(id)
}

pub fn Sequence.at(self, id: Id<T>) -> read T {
  claim @ids.has(id) and identical(result, @items[@position(id)])

  @links.at(id).item
}

pub fn Sequence.after(self, id: Id<T>) -> Id<T>? {
  claim @ids.has(id) and result == @ids.get(@position(id) + 1)

  @links.at(id).next
}

pub fn Sequence.put(edit self, id: Id<T>, take item: T) {
  claim @ids == old @ids and @ids.has(id)
  claim identical(@items, (old @items).with_item_at(@position(id), item))

  spec items = if @ids.has(id) { @items.with_item_at(@position(id), item) } else { @items }
  @weight += item.weight() - @links.at(id).item.weight()
  @links.at(id).item = item
  @items = proof_only(items)
}

pub fn Sequence.insert_after(edit self, id: Id<T>, take item: T) -> Id<T> {
  spec cut = (old self).position(id) + 1
  claim (old @ids).has(id) and not (old @ids).has(result)
  claim @ids == (old @ids)[..cut] + [result] + (old @ids)[cut..]
  claim identical(@items, (old @items)[..cut] + [item] + (old @items)[cut..])

  next = @links.at(id).next
  prove (old @ids)[cut - 1] == id and next == (old @ids).get(cut)
  @items = proof_only(@items[..cut] + [item] + @items[cut..])
  @weight += item.weight()
  added = @links.add(Link { item, previous: id, next })
  @links.at(id).next = added
  if next is some(later) { @links.at(later).previous = added } else { @last = added }
  @ids = proof_only(@ids[..cut] + [added] + @ids[cut..])
  added
}

pub fn Sequence.remove(edit self, id: Id<T>) {
  spec at = (old self).position(id)
  claim (old @ids).has(id)
  claim @ids == (old @ids)[..at] + (old @ids)[at + 1..]
  claim identical(@items, (old @items)[..at] + (old @items)[at + 1..])

  link = @links.remove(id) else panic("an item is removed once")
  if link.previous is some(earlier) {
    @links.at(earlier).next = link.next
  } else {
    @first = link.next
  }

  if link.next is some(later) {
    @links.at(later).previous = link.previous
  } else {
    @last = link.previous
  }

  @weight -= link.item.weight()
  @ids = proof_only(@ids[..at] + @ids[at + 1..])
  @items = proof_only(@items[..at] + @items[at + 1..])
}

// Returns the items that were removed.
pub fn Sequence.remove_all_after(edit self, id: Id<T>) -> List<T> {
  spec cut = (old self).position(id) + 1
  claim (old @ids).has(id)
  claim @ids == (old @ids)[..cut] and identical(@items, (old @items)[..cut])
  claim identical(result, (old @items)[cut..])

  var next = @links.at(id).next.take(), tail = List<T>()
  spec var gone = cut
  while next is some(doomed) {
    invariant cut <= gone <= @ids.size and next == @ids.get(gone)
    invariant identical(tail, @items[cut..gone])
    invariant @links.size() == @ids.size - (gone - cut)
    invariant every other: Id<T> {
      if @links.has(other) { @ids.has(other) }
    }

    invariant every at in 0..@ids.size { @links.has(@ids[at]) == (at < cut or at >= gone) }
    invariant every at in 0..@ids.size {
      if @links.get(@ids[at]) is some(link) {
        identical(link.item, @items[at])
          and link.previous == @ids.get(at - 1)
          and link.next == if at + 1 == cut { none } else { @ids.get(at + 1) }
      }
    }

    removed = @links.remove(doomed) else panic("a link that's pointed to exists")
    @weight -= removed.item.weight()
    next = removed.next
    tail.push(take removed.item)
    spec gone += 1
  }

  @last = id
  @ids = proof_only(@ids[..cut])
  @items = proof_only(@items[..cut])
  tail
}

// Frees the memory that removed items have left behind. That takes a new table, in which old ids
// mean nothing, so this returns each item's new id by its old one.
pub fn Sequence.compact<T: Copy + Owned + Weighted>(edit self) -> Map<Id<T>, Id<T>> {
  claim identical(@items, old @items)
  claim every at in 0..@ids.size { result.get((old @ids)[at]) == @ids[at] }

  var new_ids = Map<Id<T>, Id<T>>()
  var from = @first else return new_ids
  var compacted = of_one<T>(@at(from))
  var to = compacted.first else panic("it has one item")
  new_ids.reserve(@size())
  spec var copied = 0
  loop {
    invariant 0 <= copied < @ids.size and from == @ids[copied]
    invariant identical(compacted.items, @items[..=copied]) and to == compacted.ids[copied]
    invariant every at in 0..copied { new_ids.get(@ids[at]) == compacted.ids[at] }

    new_ids[from] = to
    from = @links.at(from).next else break
    to = compacted.insert_after(to, @at(from))
    spec copied += 1
  }

  self = compacted
  new_ids
}
