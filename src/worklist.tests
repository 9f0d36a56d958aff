import ./samples { en, fr, fr_ca, shop }

test "a worklist has what's outdated, with its changes, and what's missing" {
  expect text(shop(), fr) == """
    Worklist for fr. Each save rewrites this file, so don't type in it.

    == To review (1) ==

    "cart"
      Source:   "Add to cart"
      Changes:  "Add to [-basket-]\{+cart+}"
      Text:     "Au panier"
      The source has changed since it was approved.

    == To translate (1) ==

    "quit"
      Source:   "Quit"

    """
}

test "a region is told what it's waiting for, and isn't asked to do its parent's work" {
  worklist = text(shop(), fr_ca)
  expect worklist.lines().filter(line => line.starts_with("==") or line.starts_with("\""))
    == ["== Waiting for a parent language (2) ==", `"cart"`, `"quit"`]
  expect worklist.contains("It comes from fr.")
}

test "a finished language has nothing to do" {
  var sample = shop()
  sample.approve(fr, "cart")
  sample.set_parent(fr, en)
  expect text(sample, each(fr, fr_ca)).ends_with("\n\nThere's nothing to do.\n")
}

test "a region is handed its own outdated texts, and nothing that waits for its parent" {
  var sample = shop()
  expect entries(sample, fr_ca).is_empty()
  sample.reword("hello", "Hi")
  expect entries(sample, fr_ca) == [
    po.Entry {
      key: "hello",
      wording: "Hi",
      text: "Allô",
      is_fuzzy: true,
      previous_wording: "Hello",
    },
  ]
}

test "a text that was changed outside is handed out as fuzzy, with no previous wording" {
  text = each("Salut", "")
  var loaded = samples.shop_contents()
  loaded.messages["fr"]["hello"] = text
  expect entries(loaded.to_catalog(), fr)[1]
    == po.Entry { key: "hello", wording: "Hello", text, is_fuzzy: true }
}
