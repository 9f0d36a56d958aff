// A small catalog that the tests share.
import ./catalog { Approval, Catalog, Language }
import ./contents { Contents, Record }

pub const en = 0
pub const de = 1
pub const fr = 2
pub const fr_ca = 3

// In French, "cart" is outdated, "hello" is current and "quit" is missing. Canadian French has its
// own "hello", and falls back to French. German has one translation, which was never approved.
pub fn shop() -> Catalog {
  english =
    Map<Text, Text>.of_pairs([("cart", "Add to cart"), ("hello", "Hello"), ("quit", "Quit")])
  var shop = Catalog.new([
    Language { name: "en", messages: english },
    Language { name: "de", messages: Map.of_pairs([("hello", "Hallo")]) },
    translated("fr", [("cart", "Add to basket", "Au panier"), ("hello", "Hello", "Bonjour")]),
    translated("fr-CA", [("hello", "Hello", "Allô")]),
  ])
  shop.set_parent(fr_ca, fr) catch _ { panic("the sample's fallback was refused") }
  shop
}

pub fn shop_contents() -> Contents {
  names = ["en", "de", "fr", "fr-CA"]
  blank = Contents {
    messages: Map.of(names, name => (copy name, Map<Text, Text>())),
    record: Record { source: "en" },
  }

  blank.updated(shop())
}

// Each row has a key, the source that was approved, and the translation.
fn translated(name: Str, rows: [(Str, Str, Str)]) -> Language {
  var language = Language { name, messages: Map() }
  for (key, source, text) in rows {
    language.messages[key] = text
    language.approvals[key] = Approval { source, text }
  }

  language
}
