import ./catalog { Approval, Language }

const fr = 1
const fr_ca = 2

// How a text stands with its approval. One that's `gone` has left only its approval behind.
type State = current | never_approved | for_other_wording | edited_since | gone
data Cell { text: Text, state: State = :current }

// One message, in French and in its region. Its key is its position, and it has no wording if the
// source lacks it.
data Row { wording: Text?, parent: Cell? = none, region: Cell? = none }

fn add_cell(edit language: Language, key: Str, wording: Str, cell: Cell) {
  if cell.state is not :gone { language.messages[key] = cell.text }
  language.approvals[key] = match cell.state {
    :current | :gone => Approval { source: wording, text: cell.text }
    :for_other_wording => Approval { source: "Earlier", text: cell.text }
    :edited_since => Approval { source: wording, text: "Avant" }
    :never_approved => return
  }
}

fn catalog_of(rows: [Row]) -> Catalog {
  var languages = ["en", "fr", "fr-CA"].map(name => Language { name, messages: Map() })
  for at, row in rows {
    wording = row.wording else "Open"
    if row.wording is not none { languages[0].messages["{at}"] = wording }
    if row.parent is some(cell) { add_cell(edit languages[fr], "{at}", wording, cell) }
    if row.region is some(cell) { add_cell(edit languages[fr_ca], "{at}", wording, cell) }
  }

  var built = Catalog.new(languages)
  built.set_parent(fr_ca, fr)
  built
}

fn open(text: Str, state: State = :current) -> Row {
  Row { wording: "Open", parent: Cell { text, state } }
}

type Outcome = filled(Text) | disputed | waiting | untouched

fn Plan.outcome(self, key: Text) -> Outcome {
  if @texts.get(key) is some(text) { return :filled(text) }
  if @disputed.has(key) { :disputed } else if @waiting.has(key) { :waiting } else { :untouched }
}

// What becomes of a missing "Open" beside these rows.
fn outcome_beside(rows: [Row], language: Size = fr) -> Outcome {
  plan(catalog_of([Row { wording: "Open" }] + rows), language).outcome("0")
}

test "a missing message gets its twin's text, and is current" {
  var sample = catalog_of([Row { wording: "Open" }, open("Ouvrir")])
  fill(edit sample, fr)
  expect sample == catalog_of([open("Ouvrir"), open("Ouvrir")])
}

test "a twin is in the source, with exactly the same wording" {
  wording = each<Text?>("open", "Open ", "Open.", "Оpen", "", none)
  expect outcome_beside([Row { ..open("Ouvert"), wording }]) == :untouched
  expect outcome_beside([Row { ..open("Ouvert"), wording }, open("Ouvrir")]) == :filled("Ouvrir")
}

test "one twin that disagrees is enough, wherever it is and even if it's outdated" {
  var rows = List.filled(3, open("Ouvrir"))
  rows[each(0..3)] = open(each("Ouvert", "ouvrir"), each(State.all.filter(state => state != :gone)))
  expect outcome_beside(rows) == :disputed
}

test "an empty text isn't copied, doesn't disagree and isn't filled, even if it's approved" {
  empty = open("", each<State>(:current, :never_approved))
  expect outcome_beside([empty]) == :untouched
  expect outcome_beside([empty, open("Ouvrir")]) == :filled("Ouvrir")
  expect outcome_beside([empty, open("Ouvrir", :never_approved)]) == :waiting
  expect plan(catalog_of([empty, open("Ouvrir")]), fr).texts.is_empty()
}

test "an outdated text is copied only if another twin has it and is current" {
  outdated = open("Ouvrir", each<State>(:never_approved, :for_other_wording, :edited_since))
  expect outcome_beside([outdated]) == :waiting
  expect outcome_beside([outdated, open("Ouvrir"), outdated]) == :filled("Ouvrir")
}

test "an inherited text isn't copied, but can disagree" {
  own = Row { ..open("Ouvrir"), region: Cell { text: "Ouvert" } }
  expect outcome_beside([open("Ouvrir")], fr_ca) == :waiting
  expect outcome_beside([own], fr_ca) == :filled("Ouvert")
  expect outcome_beside([own, open("Ouvrir")], fr_ca) == :disputed
}

// The rest is a plain model, which compares each message with every other.
fn Row.own(self, language: Size) -> Cell? {
  cell = try if language == fr { @parent } else { @region }
  if cell.state is :gone { none } else { cell }
}

fn Row.shown(self, language: Size) -> Text? { (@own(language) else @own(fr))?.text }

fn modeled(rows: [Row], row: Row, language: Size) -> Outcome {
  if row.wording is none or row.shown(language) is not none { return :untouched }
  twins = rows.filter(
    twin => twin.wording == row.wording and twin.shown(language) is some(text) and text != ""
  )

  if twins.any(a => twins.any(b => a.shown(language) != b.shown(language))) { return :disputed }
  for twin in twins {
    if twin.own(language) is some(cell) and cell.state is :current { return :filled(cell.text) }
  }

  if twins.is_empty() { :untouched } else { :waiting }
}

fn expect_as_modeled(rows: [Row], language: Size) {
  var actual = catalog_of(rows), expected = copy rows
  planned = plan(actual, language)
  outcomes = rows.map(row => modeled(rows, row, language))
  expect planned.disputed.size == outcomes.count(outcome => outcome is :disputed)
  expect planned.waiting.size == outcomes.count(outcome => outcome is :waiting)
  for at, edit row in expected {
    expect planned.outcome("{at}") == outcomes[at]
    :filled(text) = outcomes[at] else continue
    if language == fr { row.parent = Cell { text } } else { row.region = Cell { text } }
  }

  fill(edit actual, language)
  expect actual == catalog_of(expected) and plan(actual, language).texts.is_empty()
}

// With so few choices, generated messages are often twins.
table Word | text: Str {
  one      | "one"
  two      | "two"
  empty    | ""
}

test "a fill goes as a plain model says, and a second one fills nothing" (
  drawn: List<(Word?, (Word, State)?, (Word, State)?)>,
) {
  rows = drawn.first_items(8).map(((wording, parent, region)) => Row {
    wording: wording.map(word => copy word.text),
    parent: parent.map(((word, state)) => Cell { text: word.text, state }),
    region: region.map(((word, state)) => Cell { text: word.text, state }),
  })

  missing = Word.all.map(word => Row { wording: word.text })
  for language in [fr, fr_ca] { expect_as_modeled(rows + missing, language) }
}
