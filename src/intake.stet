// Decides which of a translator's answers are taken, and takes them.
import ./catalog { Approval, Catalog, is_same_cell, only_language_differs, source }
import ./merge { Side }
import ./po
import ./worklist

// Each answer is a text and the wording that it was made from, which is what an approval holds.
// `is_linked` says that the language's file is a link.
pub data Intake { language: Size, answers: Map<Text, Approval>, is_linked: Bool = false }

pub type Outcome = taken | clash | unchanged | skipped(Skip)

pub table Skip      | reason: Str {
  no_such_key       | "the source has no such key"
  superseded        | "the cell is already up to date"
  same_as_inherited | "it's the text that the cell would inherit"
  linked            | "this language's file is a link"
}

// What the user is shown first. `listed` has the keys of the answers to look at.
pub data Preview { taken: Size, clashes: Size, unchanged: Size, skipped: Size, listed: List<Text> }

pub fn Intake.new(language: Size, entries: [po.Entry], is_linked: Bool) -> Intake {
  // An answer's text and wording come from one entry, and no answer is overlooked.
  claim every key, answer in result.answers {
    any entry in entries {
      entry.key == key
        and entry.wording == answer.source
        and entry.text == answer.text
        and is_answer(entry)
    }
  }

  claim every entry in entries {
    if is_answer(entry) { result.answers.has(entry.key) }
  }

  answered = entries.filter(entry => not entry.text.is_empty() and not entry.is_fuzzy)
  answers =
    Map.of(answered, entry => (entry.key, Approval { source: entry.wording, text: entry.text }))
  Intake { language, answers, is_linked }
}

spec fn is_answer(entry: po.Entry) -> Bool { entry.text != "" and not entry.is_fuzzy }

// Nothing that's handed out is an answer until the translator makes it one.
pub proof fn untouched_has_no_answers(catalog: Catalog, language: Size, is_linked: Bool) {
  require language < catalog.languages.size

  claim Intake.new(language, worklist.entries(catalog, language), is_linked).answers.is_empty()
}

pub fn Intake.is_late(self, catalog: Catalog, key: Str) -> Bool {
  require @answers.has(key)

  catalog.has(key) and @answers[key].source != catalog.wording(key)
}

// The first rule that fits decides.
pub fn Intake.outcome(self, catalog: Catalog, key: Str) -> Outcome {
  require source < @language < catalog.languages.size, @answers.has(key)

  if not catalog.has(key) { return :skipped(:no_such_key) }

  answer = @answers[key]
  (text, approval) = (catalog.own_text(@language, key), catalog.approval(@language, key))
  has_same_text = text == answer.text

  if has_same_text and approval == answer { return :unchanged }
  if @is_late(catalog, key) and is_up_to_date(catalog, @language, key) {
    return :skipped(:superseded)
  }

  if catalog.would_copy(@language, key, answer.text) { return :skipped(:same_as_inherited) }
  if @is_linked and not has_same_text { return :skipped(:linked) }
  if has_same_text or text is none { return :taken }

  // In either case, the language's text may be newer than the answer.
  if @is_late(catalog, key) or approval?.source == answer.source { :clash } else { :taken }
}

fn is_up_to_date(catalog: Catalog, language: Size, key: Str) -> Bool {
  match catalog.status(language, key) {
    :current => true
    :inherited(_) => not catalog.inherits_outdated(language, key)
    :outdated | :missing => false
  }
}

// The clashes are listed first, since they're what the user has to decide.
pub fn Intake.preview(self, catalog: Catalog) -> Preview {
  require source < @language < catalog.languages.size

  claim every key, answer in @answers {
    result.listed.has(key)
      == (@outcome(catalog, key) is :clash | :skipped(_) or answer.source != catalog.wording(key))
  }

  // The box asks whose texts to keep whenever there's a clash.
  claim every key, _ in @answers {
    if @outcome(catalog, key) is :clash { result.clashes > 0 }
  }

  keys = @answers.keys()
  clashes = keys.filter(key => @outcome(catalog, key) is :clash)
  others = keys.filter(key => match @outcome(catalog, key) {
    :clash => false
    :skipped(_) => true
    :taken | :unchanged => @is_late(catalog, key)
  })

  Preview {
    taken: keys.count(key => @outcome(catalog, key) is :taken),
    clashes: clashes.size,
    unchanged: keys.count(key => @outcome(catalog, key) is :unchanged),
    skipped: keys.count(key => @outcome(catalog, key) is :skipped(_)),
    listed: clashes + others,
  }
}

// The keys of the answers to take, if `winner` decides the clashes.
pub fn Intake.chosen(self, catalog: Catalog, winner: Side) -> List<Text> {
  require source < @language < catalog.languages.size

  claim every key: Text { result.has(key) == @takes(catalog, winner, key) }

  @answers.keys().filter(key => match @outcome(catalog, key) {
    :taken => true
    :clash => winner is :theirs
    :unchanged | :skipped(_) => false
  })
}

spec fn Intake.takes(self, catalog: Catalog, winner: Side, key: Text) -> Bool {
  source < @language < catalog.languages.size
    and @answers.has(key)
    and (@outcome(catalog, key) is :taken
      or (@outcome(catalog, key) is :clash and winner is :theirs))
}

pub fn Intake.apply(self, edit catalog: Catalog, winner: Side) {
  require source < @language < catalog.languages.size

  claim succeeds and @is_applied(old catalog, catalog, winner)

  keys = @chosen(catalog, winner)
  for at, key in keys {
    invariant only_language_differs(old catalog, catalog, @language)
    invariant every each: Text {
      if keys[..at].has(each) {
        @is_in(catalog, each)
      } else {
        is_same_cell(old catalog, catalog, @language, each)
      }
    }

    catalog.set_translation(@language, key, @answers[key])
  }
}

// Each answer that's to be taken is, and nothing else changes.
pub spec fn Intake.is_applied(self, before: Catalog, after: Catalog, winner: Side) -> Bool {
  only_language_differs(before, after, @language) and every key: Text {
    if @takes(before, winner, key) {
      @is_in(after, key)
    } else {
      is_same_cell(before, after, @language, key)
    }
  }
}

// Whether the cell has the answer's text, approved for the wording that it was made from.
pub spec fn Intake.is_in(self, catalog: Catalog, key: Text) -> Bool {
  @language < catalog.languages.size
    and @answers.get(key) is some(answer)
    and catalog.own_text(@language, key) == answer.text
    and catalog.approval(@language, key) == answer
}
