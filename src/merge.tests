import ./catalog { Catalog }
import ./fallbacks
import ./samples { de, fr, fr_ca, shop, shop_contents }

fn after(change: fn(edit Catalog) fails catalog.Refusal | fallbacks.Circular) -> Contents {
  var sample = shop()
  change(edit sample)
  shop_contents().updated(sample)
}

fn conflict_names(merged: Merged) -> List<Text> {
  merged.conflicts.map(conflict => conflict.name())
}

test "a translation that I made from a source that they've since reworded is kept, and outdated" {
  mine = after((edit sample) => sample.translate(fr, "quit", "Quitter"))
  theirs = after((edit sample) => sample.reword("quit", "Leave"))
  merged = merge(shop_contents(), mine, theirs, each(Side.all))
  sample = merged.contents.to_catalog()
  expect merged.conflicts.is_empty() and sample.wording("quit") == "Leave"
  expect sample.shown(fr, "quit") == "Quitter" and sample.status(fr, "quit") == :outdated
}

test "my approval doesn't vouch for the text that they wrote meanwhile" {
  mine = after((edit sample) => sample.approve(fr, "cart"))
  var theirs = shop_contents()
  theirs.messages["fr"]["cart"] = "Acheter"
  sample = merge(shop_contents(), mine, theirs, :mine).contents.to_catalog()
  expect sample.shown(fr, "cart") == "Acheter" and sample.status(fr, "cart") == :outdated
}

test "a parent that we both chose is a conflict" {
  mine = after((edit sample) => sample.choose_parent(fr_ca, none))
  theirs = after((edit sample) => sample.choose_parent(fr_ca, de))
  merged = merge(shop_contents(), mine, theirs, :mine)
  expect merged.contents == mine and conflict_names(merged) == ["the parent of fr-CA"]
}

test "a file that they deleted stays deleted, if I haven't changed it" {
  var theirs = shop_contents()
  _ = theirs.messages.swap_remove("de")
  expect merge(shop_contents(), shop_contents(), theirs, :mine).contents == theirs
}

fn with_french_hello(text: Str?) -> Contents {
  var contents = shop_contents()
  _ = contents.messages["fr"].swap_remove("hello")
  if text is some(given) { contents.messages["fr"]["hello"] = given }
  contents
}

test "whichever way we each change a message, nobody's is lost without a conflict" {
  texts: List<Str?> = [none, "a", "b", "c"]
  (base, mine, theirs, winner) = (each(texts), each(texts), each(texts), each(Side.all))
  merged =
    merge(with_french_hello(base), with_french_hello(mine), with_french_hello(theirs), winner)
  if base != mine and mine != theirs and theirs != base {
    expect conflict_names(merged) == ["hello in fr"]
    expect merged.contents == with_french_hello(if winner is :mine { mine } else { theirs })
  } else {
    expect merged.conflicts.is_empty()
    expect merged.contents == with_french_hello(if mine != base { mine } else { theirs })
  }
}

test "taking theirs drops my text's approval too, so the source's change is still shown" {
  mine = after((edit sample) => sample.translate(fr, "cart", "Dans le chariot"))
  var theirs = shop_contents()
  theirs.messages["fr"]["cart"] = "Acheter"
  expect merge(shop_contents(), mine, theirs, :theirs).contents == theirs
}

test "taking theirs brings back the approval of a text that I removed" {
  mine = after((edit sample) => sample.remove(fr, "cart"))
  var theirs = shop_contents()
  theirs.messages["fr"]["cart"] = "Acheter"
  expect merge(shop_contents(), mine, theirs, :theirs).contents == theirs
}

test "keeping mine keeps my text's approval, even if that's the one it always had" {
  var theirs = with_french_hello("Salut")
  theirs.record.approvals["fr"]["hello"].text = "Salut"
  merged = merge(with_french_hello("Coucou"), shop_contents(), theirs, :mine)
  expect merged.contents == shop_contents()
}

test "if I wrote a text and they approved the old one, the winner's text and approval stay together" {
  mine = after((edit sample) => sample.translate(fr, "cart", "Dans le chariot"))
  theirs = after((edit sample) => sample.approve(fr, "cart"))
  expect merge(shop_contents(), mine, theirs, :mine).contents == mine
  expect merge(shop_contents(), mine, theirs, :theirs).contents == theirs
}

test "if I only approved a text, the one that they wrote and approved replaces it" {
  mine = after((edit sample) => sample.approve(fr, "cart"))
  theirs = after((edit sample) => sample.translate(fr, "cart", "Dans le chariot"))
  merged = merge(shop_contents(), mine, theirs, each(Side.all))
  expect merged.contents == theirs and merged.conflicts.is_empty()
}

test "removing a text that they've just given its first approval is a conflict" {
  mine = after((edit sample) => sample.remove(de, "hello"))
  theirs = after((edit sample) => sample.approve(de, "hello"))
  winner = each(Side.all)
  merged = merge(shop_contents(), mine, theirs, winner)
  expect conflict_names(merged) == ["hello in de"]
  expect merged.contents.language("de")
    == (if winner is :mine { mine } else { theirs }).language("de")
}
