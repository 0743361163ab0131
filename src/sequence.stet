// A singly linked list whose items can be found by id, so that a hole in the middle of a document
// can be filled and grow without moving what comes after it.
import idmap { IdMap }

pub type Link<T> { item: T, next: Id<T>? }
pub type Id<T> = idmap.Id<Link<T>>

pub type Sequence<T> { links: IdMap<Link<T>>, pub readonly first: Id<T>? }

pub fn of_one<T: Owned>(take item: T) -> Sequence<T> {
  var links = IdMap<Link<T>>.new()
  first = links.add(Link { item, next: none })
  Sequence { links, first }
}

pub fn Sequence.size(self) -> Size { @links.size() }

// An id finds nothing once its item has been removed.
pub fn Sequence.has(self, id: Id<T>) -> Bool { @links.has(id) }

pub fn Sequence.at(self, id: Id<T>) -> edit T { @links.at(id).item }

pub fn Sequence.insert_after(edit self, id: Id<T>, take item: T) -> Id<T> {
  added = @links.add(Link { item, next: @links.at(id).next })
  @links.at(id).next = added
  added
}

pub fn Sequence.remove_first(edit self) {
  link = @links.remove(@first else return) else panic("the first link exists")
  @first = link.next
}

pub fn Sequence.remove_all_after(edit self, id: Id<T>) {
  var next = @links.at(id).next.take()
  while next is some(doomed) {
    next = (@links.remove(doomed) else panic("a link that's pointed to exists")).next
  }
}
