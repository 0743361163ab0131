type Change = insert_after(u8) | put(u8) | remove_all_after(u8) | remove(u8) | compact
type Item { number: Int }

Item is Weighted {
  fn weight(self) -> Int { @number }
}

test "a sequence agrees with a plain list" (changes: List<Change>) {
  var sequence = of_one(Item { number: -1 })
  var model = List<(Id<Item>, Int)>()
  model.push((sequence.first else panic("it has one item"), -1))
  for number, change in changes {
    if model.is_empty() { break }
    match change {
      :insert_after(choice) => {
        at = Int(choice) % model.size
        model.insert(at + 1, (sequence.insert_after(model[at].0, Item { number }), number))
      }
      :put(choice) => {
        at = Int(choice) % model.size
        sequence.put(model[at].0, Item { number })
        model[at].1 = number
      }
      :remove_all_after(choice) => {
        at = Int(choice) % model.size
        removed = sequence.remove_all_after(model[at].0)
        expect removed.map(item => item.number) == model[at + 1..].map(((_, item)) => item)
        for (id, _) in model.split_off(at + 1) { expect not sequence.has(id) }
      }
      :remove(choice) => {
        (id, _) = model.remove(Int(choice) % model.size)
        sequence.remove(id)
        expect not sequence.has(id)
      }
      :compact => {
        new_ids = sequence.compact()
        expect new_ids.size == model.size
        model = model.map(((id, item)) => (new_ids[id], item))
      }
    }

    for at, (id, _) in model { expect sequence.after(id) == model.get(at + 1)?.0 }
    expect sequence.size() == model.size and sequence.last == model.last()?.0
    expect sequence.weight == model.sum(((_, weight)) => weight)
  }

  for (id, item) in model {
    expect sequence.first == id and sequence.at(id).number == item
    sequence.remove(id)
  }

  expect sequence.first is none
}
