// Fills a language's missing messages from their twins, which are the other messages with exactly
// the same source.
import ./catalog { Catalog, is_same_cell, only_language_differs, source }

pub spec fn are_twins(catalog: Catalog, key: Text, other: Text) -> Bool {
  key != other
    and catalog.has(key)
    and catalog.has(other)
    and catalog.wording(key) == catalog.wording(other)
}

// Whether the column shows a translation, even one that's outdated or inherited.
spec fn is_translated(catalog: Catalog, language: Size, key: Text) -> Bool {
  language < catalog.languages.size
    and catalog.has(key)
    and catalog.status(language, key) is not :missing
    and catalog.shown(language, key) != ""
}

// Whether `key` is to get `twin`'s text. Nobody has approved an outdated text for this wording, and
// an inherited one mustn't become the language's own, so those can only stand in the way.
spec fn is_filled_from(catalog: Catalog, language: Size, key: Text, twin: Text) -> Bool {
  are_twins(catalog, key, twin)
    and is_translated(catalog, language, twin)
    and catalog.status(language, twin) is :current
    and catalog.status(language, key) is :missing
    and every other: Text {
      if are_twins(catalog, key, other) and is_translated(catalog, language, other) {
        catalog.shown(language, other) == catalog.shown(language, twin)
      }
    }
}

// What becomes of the missing messages that have a translated twin. `texts` has the text for each
// key that's filled. The twins of a `disputed` key disagree, and those of a `waiting` one agree but
// are all outdated or inherited.
pub data Plan { texts: Map<Text, Text>, disputed: List<Text>, waiting: List<Text> }

pub fn plan(catalog: Catalog, language: Size) -> Plan {
  require language < catalog.languages.size

  claim every key, text in result.texts {
    any twin: Text {
      is_filled_from(catalog, language, key, twin) and catalog.own_text(language, twin) == text
    }
  }

  claim every key: Text, twin: Text {
    if is_filled_from(catalog, language, key, twin) { result.texts.has(key) }
  }

  glossary = Glossary.of(catalog, language)
  missing = catalog.keys().filter(
    key => catalog.status(language, key) is :missing and glossary.texts.has(catalog.wording(key))
  )

  prove every key in missing {
    catalog.has(key) and catalog.status(language, key) is :missing
  }

  agreed = missing.filter(key => not glossary.disputed.has(catalog.wording(key)))
  filled = agreed.filter(key => glossary.current.has(catalog.wording(key)))
  prove every key: Text, twin: Text {
    if is_filled_from(catalog, language, key, twin) { filled.has(key) }
  } by {
    prove glossary.texts.get(catalog.wording(key)) == catalog.shown(language, twin)
    prove missing.has(key)
    prove not glossary.disputed.has(catalog.wording(key))
    prove agreed.has(key)
  }

  prove every key in filled {
    any twin: Text {
      is_filled_from(catalog, language, key, twin)
        and catalog.own_text(language, twin) == glossary.texts[catalog.wording(key)]
    }
  } by {
    prove agreed.has(key)
    prove missing.has(key)
    prove catalog.has(key) and catalog.status(language, key) is :missing
    prove glossary.current.has(catalog.wording(key))
      and not glossary.disputed.has(catalog.wording(key))
  }

  Plan {
    texts: Map.of(filled, key => (key, glossary.texts[catalog.wording(key)])),
    disputed: missing.filter(key => glossary.disputed.has(catalog.wording(key))),
    waiting: agreed.filter(key => not glossary.current.has(catalog.wording(key))),
  }
}

pub fn Plan.report(self) -> Text {
  filled = @texts.size.with_noun("message", "messages")
  counts = "Filled {filled}, and left {@disputed.size.with_commas()} whose twins disagree."
  if @waiting.is_empty() { return counts }
  "{counts} Also left {@waiting.size.with_commas()} whose twins are outdated or inherited."
}

// A column's translations by their source wording, so that no message has to search for its twins.
// `texts` has one translation of each wording. A wording is `disputed` if it has another too, and
// `current` if one of them is the language's own and is current.
data Glossary { texts: Map<Text, Text>, disputed: Set<Text>, current: Set<Text> }

fn Glossary.of(catalog: Catalog, language: Size) -> Glossary {
  require language < catalog.languages.size

  claim every key: Text {
    if is_translated(catalog, language, key) {
      spec wording = catalog.wording(key)
      result.texts.has(wording)
        and (result.texts[wording] == catalog.shown(language, key) or result.disputed.has(wording))
        and (catalog.status(language, key) is not :current or result.current.has(wording))
    }
  }

  claim every wording, text in result.texts {
    any key: Text {
      is_translated(catalog, language, key)
        and catalog.wording(key) == wording
        and catalog.shown(language, key) == text
    }
  }

  claim every wording in result.disputed {
    any key: Text {
      is_translated(catalog, language, key)
        and catalog.wording(key) == wording
        and result.texts.get(wording) != catalog.shown(language, key)
    }
  }

  claim every wording in result.current {
    any key: Text {
      is_translated(catalog, language, key)
        and catalog.wording(key) == wording
        and catalog.status(language, key) is :current
    }
  }

  translated = catalog.keys().filter(
    key => catalog.status(language, key) is not :missing
      and not catalog.shown(language, key).is_empty()
  )

  prove every key: Text { translated.has(key) == is_translated(catalog, language, key) }

  texts: Map<Text, Text> =
    Map.of(translated, key => (copy catalog.wording(key), copy catalog.shown(language, key)))
  differing = translated.filter(key => texts[catalog.wording(key)] != catalog.shown(language, key))
  current = translated.filter(key => catalog.status(language, key) is :current)
  Glossary { texts, disputed: wordings(catalog, differing), current: wordings(catalog, current) }
}

fn wordings(catalog: Catalog, keys: [Text]) -> Set<Text> {
  claim every key in keys { catalog.has(key) and result.has(catalog.wording(key)) }
  claim every wording in result {
    any key in keys { catalog.wording(key) == wording }
  }

  Set.of(keys.map(key => copy catalog.wording(key)))
}

pub fn fill(edit catalog: Catalog, language: Size) {
  require language < catalog.languages.size

  claim succeeds and is_filled(old catalog, catalog, language)

  texts = plan(catalog, language).texts
  for key, text in texts {
    invariant only_language_differs(old catalog, catalog, language)
    invariant every each: Text {
      if texts.has(each) and not _rest.has(each) {
        catalog.has(each)
          and catalog.own_text(language, each) == texts[each]
          and catalog.status(language, each) is :current
      } else {
        is_same_cell(old catalog, catalog, language, each)
      }
    }

    catalog.translate(language, key, text)
  }
}

// Each message that's to be filled has its twin's text and is current, and nothing else changes.
pub spec fn is_filled(before: Catalog, after: Catalog, language: Size) -> Bool {
  only_language_differs(before, after, language) and every key: Text {
    if is_same_cell(before, after, language, key) {
      every twin: Text { not is_filled_from(before, language, key, twin) }
    } else {
      after.has(key) and after.status(language, key) is :current and any twin: Text {
        is_filled_from(before, language, key, twin)
          and after.own_text(language, key) == before.own_text(language, twin)
      }
    }
  }
}
