// The numbers behind the estimate of memory. A *weight* is in bytes, and is rough: the promise is
// only that a connection's real memory stays within twice its limit, which session_memory.tests
// tries with each kind of tag, value and work ahead. Each type adds up its own weight from these.
import ./column
import ./value

// A render before it has any pieces or answers: its record, its empty tables and its name.
pub const render = 2048

// A text, a number or a list is a shared block of memory. This is for the block without its
// contents.
pub const shared_block = 48

// Records. Each value has a slot in whatever holds it. An object has a table, with an entry for
// each field beside the bytes of its name.
pub const value_slot = 48
pub const object = 256
pub const field = 64

// Templates. A run of text is one node beside its bytes. A tag goes by the size of its source,
// which bounds what it parses to, except that a single byte can make an arithmetic operation.
pub const text_node = 256
pub const tag_byte = 64
pub const operation = 96

// Asks. The tables of a render and of its session each have an entry for one, with a copy of its
// name and key. The ask also lists the id of each piece that waits for it.
pub const need = 512
pub const need_byte = 2
pub const waiter = 16

// Pieces. Each has a place in its render's sequence and list of ready ones, whatever it holds.
pub const piece_place = 256
pub const failure = 256

// The variables of one loop or `with`, or the list of names of one include, that a job is inside.
pub const level = 192

// A calculation, each operation in it that waits for its operands, and each value that it holds. A
// value is weighed as the longest number would be. The widest column is longer, so a calculation
// that holds only those takes about twice its weight, which is still within the promise above.
pub const calculation = 384
pub const pending_operation = 128
pub const held_value = 256

// A value that was `found` is part of a template or an answer, and is weighed with that. One that
// was `calculated` may be a column or money, which only the piece or the job that keeps it has.
pub type Origin = found | calculated

// A text that waits to be sent. One that was found may still be the copy that printed a number.
pub fn of_printed(text: Str, origin: Origin) -> Int {
  shared_block + max(min(text.size, value.max_number_size), unshared_size(text, origin))
}

// The level that a job enters when it includes the fragment with this name.
pub fn of_include(name: Str, origin: Origin) -> Int { level + unshared_size(name, origin) }

// A calculation may also pass on a text that it found, but it makes none longer than a column.
fn unshared_size(text: Str, origin: Origin) -> Size {
  match origin {
    :found => 0
    :calculated => min(text.size, column.max_size)
  }
}
