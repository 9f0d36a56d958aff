import ./samples { de, en, fr, fr_ca, shop }

test "a cell is current, outdated, missing or inherited" {
  expect shop().status(fr, "hello") == :current
  expect shop().status(fr, "cart") == :outdated
  expect shop().status(fr, "quit") == :missing
  expect shop().status(fr_ca, "cart") == :inherited(fr)
  expect shop().status(fr_ca, "quit") == :missing
}

test "a translation that was never approved is outdated" {
  expect shop().status(de, "hello") == :outdated
}

test "users see their own text, then a parent's, then the source" {
  expect shop().shown(fr_ca, "hello") == "Allô"
  expect shop().shown(fr_ca, "cart") == "Au panier"
  expect shop().shown(fr_ca, "quit") == "Quit"
}

test "a language whose parent is the source misses nothing" {
  var sample = shop()
  sample.set_parent(fr, en)
  expect sample.status(fr_ca, "quit") == :inherited(en)
  expect sample.status(fr_ca, "cart") == :inherited(fr)
}

test "the source has no parent, and a circle is refused" {
  expect shop().set_parent(en, de) fails :is_source
  expect shop().set_parent(fr, fr_ca) fails fallbacks.Circular { chain: [fr, fr_ca, fr] }
}
