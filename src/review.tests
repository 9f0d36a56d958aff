import ./samples { de, fr, shop, shop_contents }

fn changes_after_rewording(text: Str) -> Text {
  var sample = shop()
  sample.reword("cart", text)
  Review.of(sample, fr, "cart").source_changes.map(marked).join("")
}

expect changes_after_rewording("Add to cart") == `Add to [-basket-]{+cart+}`
expect changes_after_rewording("Add to basket ") == `Add to basket{+ +}`
expect changes_after_rewording("Add it to basket") == `Add {+it +}to basket`

test "the changes spell out both the approved wording and today's" (text: Text) {
  var sample = shop()
  sample.reword("cart", text)
  if text == "Add to basket" { return }
  changes = Review.of(sample, fr, "cart").source_changes
  expect changes.filter(each => each.kind != :added).map(each => each.text).join("")
    == "Add to basket"
  expect changes.filter(each => each.kind != :removed).map(each => each.text).join("") == text
}

fn abridged_changes(before: Str, after: Str) -> Text {
  abridged(diff.words(before, after)).map(marked).join("")
}

test "only long runs of unchanged words are abridged, and at a space if there's one" {
  terms = "You agree to each of these terms. ".repeat(3)
  expect abridged_changes(
    "{terms}Pay 1. {terms}Pay 3. {terms}",
    "{terms}Pay 2. {terms}Pay 4. {terms}",
  )
    == ` … of these terms. Pay [-1-]{+2+}. You agree to each of … of these terms. Pay [-3-]{+4+}. You agree to each of … `
  expect abridged_changes("{"か".repeat(30)}1", "{"か".repeat(30)}2")
    == ` … かかかかかかかか[-1-]{+2+}`
  expect abridged_changes("You agree to each of these terms", "You agree to each of these rules")
    == `You agree to each of these [-terms-]{+rules+}`
}

expect Review.of(shop(), de, "hello").reason == "It has never been approved."

test "an approval doesn't cover text that was put in the file afterward" {
  var loaded = shop_contents()
  loaded.messages["fr"]["hello"] = "Salut"
  sample = loaded.to_catalog()
  review = Review.of(sample, fr, "hello")
  expect review.approved_text == "Bonjour" and review.source_changes.is_empty()
}
