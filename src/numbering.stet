// Numbers distinct items from 0, in the order that they're first seen.
pub type Numbering<T: Key + Copy + Owned> {
  pub readonly items: List<T> = [],
  numbers: Map<T, Int> = Map(),
}
  claim every item, number in @numbers { 0 <= number < @items.size and @items[number] == item }

pub fn Numbering.new() -> Numbering<T> {
  claim result.items.is_empty()

  Numbering<T> {}
}

// Returns the item's number, and gives it the next one if it's new.
pub fn Numbering.number(edit self, take item: T) -> Int {
  claim 0 <= result < @items.size and @items[result] == old item
  claim @items == old @items or @items == old @items + [old item]
  claim if (old @items).is_empty() { result == 0 }

  if @numbers.get(item) is some(known) { return known }
  @numbers[item] = @items.size
  @items.push(item)
  @items.size - 1
}

test "an item keeps the number that it was first given" {
  var numbering = Numbering<Int>()
  expect [7, 5, 7, 9, 5].map(item => numbering.number(item)) == [0, 1, 0, 2, 1]
  expect numbering.items == [7, 5, 9]
}
