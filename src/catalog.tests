import ./samples { de, en, fr, fr_ca, shop }

test "a cell is current, outdated, missing or inherited" {
  expect shop().status(fr, "hello") == :current
  expect shop().status(fr, "cart") == :outdated
  expect shop().status(fr, "quit") == :missing
  expect shop().status(fr_ca, "cart") == :inherited(fr)
  expect shop().status(fr_ca, "quit") == :missing
}

test "a translation that was never approved is outdated" {
  expect shop().status(de, "hello") == :outdated
}

test "users see their own text, then a parent's, then the source" {
  expect shop().shown(fr_ca, "hello") == "Allô"
  expect shop().shown(fr_ca, "cart") == "Au panier"
  expect shop().shown(fr_ca, "quit") == "Quit"
}

test "a language whose parent is the source misses nothing" {
  var sample = shop()
  sample.set_parent(fr, en)
  expect sample.status(fr_ca, "quit") == :inherited(en)
  expect sample.status(fr_ca, "cart") == :inherited(fr)
}

test "the source has no parent, and a circle is refused" {
  expect shop().set_parent(en, de) fails :is_source
  expect shop().set_parent(fr, fr_ca) fails fallbacks.Circular { chain: [fr, fr_ca, fr] }
}

test "even a slight change to the source outdates a translation, until it's reverted" {
  expect follows_the_source(shop(), fr, "hello", each("Hello ", "hello", "Hello\n", "Hellо", ""))
}

test "going back to the wording that was approved makes a translation current" {
  var sample = shop()
  sample.reword("cart", "Add to basket")
  expect sample.status(fr, "cart") == :current
}

test "approving remembers today's source in place of the old one" {
  var sample = shop()
  sample.approve(fr, "cart")
  expect sample.status(fr, "cart") == :current
  sample.reword("cart", "Add to basket")
  expect sample.status(fr, "cart") == :outdated
}

test "a parent's new text shows in its child, and stays the parent's" {
  var sample = shop()
  sample.translate(fr, "quit", "Quitter")
  expect sample.shown(fr_ca, "quit") == "Quitter" and sample.own_text(fr_ca, "quit") is none
}

test "inherited text can't be approved or typed in as a language's own" {
  expect shop().approve(fr_ca, "cart") fails :no_own_text
  expect shop().translate(fr_ca, "cart", "Au panier") fails :same_as_inherited
  expect shop().translate(fr_ca, "hello", "Bonjour") fails :same_as_inherited
}

test "a translation may be the same as the source" {
  var sample = shop()
  sample.translate(de, "quit", "Quit")
  expect sample.status(de, "quit") == :current
}

test "own text can still be approved after the parent comes to say the same" {
  var sample = shop()
  sample.reword("hello", "Hi")
  sample.translate(fr, "hello", "Allô")
  sample.approve(fr_ca, "hello")
  expect sample.status(fr_ca, "hello") == :current
}

test "removing a language's own text makes it inherit" {
  var sample = shop()
  sample.remove(fr_ca, "hello")
  expect sample.status(fr_ca, "hello") == :inherited(fr)
  expect sample.remove(fr_ca, "hello") fails :no_own_text
  expect sample.remove(en, "hello") fails :is_source
}
