const first = Transaction { number: 1, keeper: 0 }
const second = Transaction { number: 2, keeper: 0 }

fn write_of(sequence: Size, quantity: Quantity) -> Write { Write { lot: 0, sequence, quantity } }

test "a write reserves its quantity once, however often it arrives" {
  var lot = Lot.new(10)
  expect lot.store(first, write_of(1, 4)) == :stored
  expect lot.store(first, write_of(1, 4)) == :stored
  expect lot.check(first, write_of(1, 4)) == :stored
  expect lot.reserved == 4
}

test "the last unit can be reserved, but no more" {
  var lot = Lot.new(10)
  _ = lot.store(first, write_of(1, 4))
  expect lot.store(second, write_of(1, 7)) == :blocked(:out_of_stock(6))
  expect lot.store(second, write_of(2, 6)) == :stored
  expect lot.reserved == 10
}

test "a refused write stays refused when stock comes free" {
  var lot = Lot.new(10)
  _ = lot.store(first, write_of(1, 10))
  _ = lot.store(second, write_of(1, 1))
  lot.settle(first, none)
  expect lot.store(second, write_of(1, 1)) == :blocked(:out_of_stock(0))
  expect lot.reserved == 0
}

test "a write that was found missing can't land" {
  var lot = Lot.new(10)
  expect lot.check(first, write_of(1, 4)) == :blocked(:missing(none))
  expect lot.store(first, write_of(1, 4)) == :blocked(:missing(none))
  expect lot.reserved == 0
}

test "an earlier write of the same quantity doesn't stand in, whoever made it" {
  var lot = Lot.new(10)
  _ = lot.store(first, write_of(1, 4))
  expect lot.check(first, write_of(2, 4)) == :blocked(:missing(write_of(1, 4)))
  expect lot.check(second, write_of(1, 4)) == :blocked(:missing(none))
}

test "a check names the latest earlier write that's stored, and none that was refused" {
  var lot = Lot.new(10)
  _ = lot.store(first, write_of(1, 4))
  _ = lot.store(first, write_of(2, 3))
  expect lot.store(first, write_of(3, 11)) == :blocked(:out_of_stock(10))
  _ = lot.store(first, write_of(5, 2))
  expect lot.check(first, write_of(4, 1)) == :blocked(:missing(write_of(2, 3)))

  expect lot.store(second, write_of(1, 7)) == :blocked(:out_of_stock(6))
  expect lot.check(second, write_of(2, 1)) == :blocked(:missing(none))
}

test "a later write replaces an earlier one, and doesn't add to it" {
  var lot = Lot.new(10)
  _ = lot.store(first, write_of(1, 8))
  expect lot.store(first, write_of(2, 9)) == :stored
  expect lot.store(first, write_of(3, 2)) == :stored
  expect lot.reserved == 9

  lot.settle(first, write_of(3, 2))
  expect lot.reserved == 2
}

test "an earlier write that arrives after a later one takes no stock" {
  var lot = Lot.new(10)
  _ = lot.store(first, write_of(2, 1))
  expect lot.store(first, write_of(1, 8)) == :blocked(:overtaken)
  expect lot.reserved == 1
}

test "a write that arrives after the verdict takes no stock" {
  var lot = Lot.new(10)
  lot.settle(first, none)
  expect lot.store(first, write_of(1, 4)) == :blocked(:settled)
  expect lot.reserved == 0
}

test "a second settling doesn't release what the first kept" {
  var lot = Lot.new(10)
  _ = lot.store(first, write_of(1, 4))
  lot.settle(first, write_of(1, 4))
  lot.settle(first, none)
  expect lot.reserved == 4
}

test "the largest quantities don't overflow" {
  most = u32.max_value()
  var lot = Lot.new(most)
  expect lot.store(first, write_of(1, most)) == :stored
  expect lot.store(second, write_of(1, most)) == :blocked(:out_of_stock(0))
}
