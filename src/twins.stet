// Fills a language's missing messages from their twins, which are the other messages with exactly
// the same source.
import ./catalog { Catalog }

// What becomes of the missing messages that have a translated twin. `texts` has the text for each
// key that's filled. The twins of a `disputed` key disagree, and those of a `waiting` one agree but
// are all outdated or inherited.
pub data Plan { texts: Map<Text, Text>, disputed: List<Text>, waiting: List<Text> }

pub fn plan(catalog: Catalog, language: Size) -> Plan {
  require language < catalog.languages.size

  glossary = Glossary.of(catalog, language)
  missing = catalog.keys().filter(
    key => catalog.status(language, key) is :missing and glossary.texts.has(catalog.wording(key))
  )

  agreed = missing.filter(key => not glossary.disputed.has(catalog.wording(key)))
  filled = agreed.filter(key => glossary.current.has(catalog.wording(key)))
  Plan {
    texts: Map.of(filled, key => (key, glossary.texts[catalog.wording(key)])),
    disputed: missing.filter(key => glossary.disputed.has(catalog.wording(key))),
    waiting: agreed.filter(key => not glossary.current.has(catalog.wording(key))),
  }
}

pub fn Plan.report(self) -> Text {
  filled = @texts.size.with_noun("message", "messages")
  counts = "Filled {filled}, and left {@disputed.size.with_commas()} whose twins disagree."
  if @waiting.is_empty() { return counts }
  "{counts} Also left {@waiting.size.with_commas()} whose twins are outdated or inherited."
}

// A column's translations by their source wording, so that no message has to search for its twins.
// `texts` has one translation of each wording. A wording is `disputed` if it has another too, and
// `current` if one of them is the language's own and is current.
data Glossary { texts: Map<Text, Text>, disputed: Set<Text>, current: Set<Text> }

fn Glossary.of(catalog: Catalog, language: Size) -> Glossary {
  require language < catalog.languages.size

  translated = catalog.keys().filter(
    key => catalog.status(language, key) is not :missing
      and not catalog.shown(language, key).is_empty()
  )

  texts: Map<Text, Text> =
    Map.of(translated, key => (copy catalog.wording(key), copy catalog.shown(language, key)))
  differing = translated.filter(key => texts[catalog.wording(key)] != catalog.shown(language, key))
  current = translated.filter(key => catalog.status(language, key) is :current)
  Glossary { texts, disputed: wordings(catalog, differing), current: wordings(catalog, current) }
}

fn wordings(catalog: Catalog, keys: [Text]) -> Set<Text> {
  Set.of(keys.map(key => copy catalog.wording(key)))
}

pub fn fill(edit catalog: Catalog, language: Size) {
  require language < catalog.languages.size

  texts = plan(catalog, language).texts
  for key, text in texts { catalog.translate(language, key, text) }
}
