import ./samples { en, fr, fr_ca, shop }

test "a worklist has what's outdated, with its changes, and what's missing" {
  expect text(shop(), fr) == """
    Worklist for fr. Each save rewrites this file, so don't type in it.

    == To review (1) ==

    "cart"
      Source:   "Add to cart"
      Changes:  "Add to [-basket-]\{+cart+}"
      Text:     "Au panier"
      The source has changed since it was approved.

    == To translate (1) ==

    "quit"
      Source:   "Quit"

    """
}

test "a region is told what it's waiting for, and isn't asked to do its parent's work" {
  worklist = text(shop(), fr_ca)
  expect worklist.lines().filter(line => line.starts_with("==") or line.starts_with("\""))
    == ["== Waiting for a parent language (2) ==", `"cart"`, `"quit"`]
  expect worklist.contains("It comes from fr.")
}

test "a finished language has nothing to do" {
  var sample = shop()
  sample.approve(fr, "cart")
  sample.set_parent(fr, en)
  expect text(sample, each(fr, fr_ca)).ends_with("\n\nThere's nothing to do.\n")
}
