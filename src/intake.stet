// Decides which of a translator's answers are taken, and takes them.
import ./catalog { Approval, Catalog, source }
import ./merge { Side }
import ./po

// Each answer is a text and the wording that it was made from, which is what an approval holds.
// `is_linked` says that the language's file is a link.
pub data Intake { language: Size, answers: Map<Text, Approval>, is_linked: Bool = false }

pub type Outcome = taken | clash | unchanged | skipped(Skip)

pub table Skip      | reason: Str {
  no_such_key       | "the source has no such key"
  superseded        | "the cell is already up to date"
  same_as_inherited | "it's the text that the cell would inherit"
  linked            | "this language's file is a link"
}

// What the user is shown first. `listed` has the keys of the answers to look at.
pub data Preview { taken: Size, clashes: Size, unchanged: Size, skipped: Size, listed: List<Text> }

pub fn Intake.new(language: Size, entries: [po.Entry], is_linked: Bool) -> Intake {
  answered = entries.filter(entry => not entry.text.is_empty() and not entry.is_fuzzy)
  answers =
    Map.of(answered, entry => (entry.key, Approval { source: entry.wording, text: entry.text }))
  Intake { language, answers, is_linked }
}

pub fn Intake.is_late(self, catalog: Catalog, key: Str) -> Bool {
  require @answers.has(key)

  catalog.has(key) and @answers[key].source != catalog.wording(key)
}

// The first rule that fits decides.
pub fn Intake.outcome(self, catalog: Catalog, key: Str) -> Outcome {
  require source < @language < catalog.languages.size, @answers.has(key)

  if not catalog.has(key) { return :skipped(:no_such_key) }

  answer = @answers[key]
  has_same_text = catalog.own_text(@language, key) == answer.text
  has_approved_text = catalog.approval(@language, key) is some(approval)
    and approval.source == answer.source
    and catalog.own_text(@language, key) == approval.text

  if has_approved_text and has_same_text { return :unchanged }
  if @is_late(catalog, key) and is_up_to_date(catalog, @language, key) {
    return :skipped(:superseded)
  }

  if catalog.would_copy(@language, key, answer.text) { return :skipped(:same_as_inherited) }
  if @is_linked and not has_same_text { return :skipped(:linked) }
  if has_approved_text { :clash } else { :taken }
}

fn is_up_to_date(catalog: Catalog, language: Size, key: Str) -> Bool {
  match catalog.status(language, key) {
    :current => true
    :inherited(_) => not catalog.inherits_outdated(language, key)
    :outdated | :missing => false
  }
}

// The clashes are listed first, since they're what the user has to decide.
pub fn Intake.preview(self, catalog: Catalog) -> Preview {
  require source < @language < catalog.languages.size

  keys = @answers.keys()
  clashes = keys.filter(key => @outcome(catalog, key) is :clash)
  others = keys.filter(key => match @outcome(catalog, key) {
    :clash => false
    :skipped(_) => true
    :taken | :unchanged => @is_late(catalog, key)
  })

  Preview {
    taken: keys.count(key => @outcome(catalog, key) is :taken),
    clashes: clashes.size,
    unchanged: keys.count(key => @outcome(catalog, key) is :unchanged),
    skipped: keys.count(key => @outcome(catalog, key) is :skipped(_)),
    listed: clashes + others,
  }
}

// The keys of the answers to take, if `winner` decides the clashes.
pub fn Intake.chosen(self, catalog: Catalog, winner: Side) -> List<Text> {
  require source < @language < catalog.languages.size

  @answers.keys().filter(key => match @outcome(catalog, key) {
    :taken => true
    :clash => winner is :theirs
    :unchanged | :skipped(_) => false
  })
}

pub fn Intake.apply(self, edit catalog: Catalog, winner: Side) {
  require source < @language < catalog.languages.size

  for key in @chosen(catalog, winner) { catalog.set_translation(@language, key, @answers[key]) }
}
