test "a language that gets a new parent takes its children along" {
  var fallbacks = Fallbacks.new(4)
  fallbacks.set_parent(2, 1)
  fallbacks.set_parent(1, 0)
  expect fallbacks.chains[2] == [2, 1, 0]
  fallbacks.set_parent(1, 3)
  expect fallbacks.chains[2] == [2, 1, 3]
  fallbacks.set_parent(1, none)
  expect fallbacks.chains[2] == [2, 1]
}

test "a circle is refused, and spelled out" {
  var fallbacks = Fallbacks.new(3)
  expect fallbacks.set_parent(0, 0) fails Circular { chain: [0, 0] }
  fallbacks.set_parent(2, 1)
  fallbacks.set_parent(1, 0)
  expect fallbacks.set_parent(0, 2) fails Circular { chain: [0, 2, 1, 0] }
  expect fallbacks.parent(0) is none
}
