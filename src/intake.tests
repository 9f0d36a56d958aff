import ./catalog { Language }
import ./samples { de, en, fr, fr_ca, shop }
import ./worklist

fn one_answer(language: Size, key: Str, wording: Str, text: Str) -> Intake {
  Intake.new(language, [po.Entry { key, wording, text }], false)
}

test "an entry that's empty or fuzzy isn't an answer" {
  entries = [
    po.Entry { key: "cart", wording: "Add to cart", text: "Acheter", is_fuzzy: true },
    po.Entry { key: "hello", wording: "Hello" },
    po.Entry { key: "quit", wording: "Quit", text: " " },
  ]

  expect Intake.new(fr, entries, false).answers.keys() == ["quit"]
}

test "the first rule that fits decides an answer" {
  (language, key, wording, text, outcome) = each<(Size, Str, Str, Str, Outcome)>(
    (fr, "old", "Old", "Vieux", :skipped(:no_such_key)),
    (fr, "hello", "Hello", "Bonjour", :unchanged),
    (fr, "cart", "Add to basket", "Au panier", :unchanged),
    (fr, "hello", "Hello ", "Bonjour", :skipped(:superseded)),
    (fr_ca, "hello", "Hi", "Bonjour", :skipped(:superseded)),
    (fr_ca, "hello", "Hello", "Bonjour", :skipped(:same_as_inherited)),
    (fr_ca, "cart", "Add to cart", "Au panier", :skipped(:same_as_inherited)),
    (fr, "hello", "Hello", "Salut", :clash),
    (fr, "cart", "Add to basket", "Acheter", :clash),
    (fr, "cart", "Add to bag", "Acheter", :clash),
    (de, "hello", "Hi", "Guten Tag", :clash),
    (fr, "cart", "Add to bag", "Au panier", :taken),
    (fr, "cart", "Add to cart", "Acheter", :taken),
    (fr_ca, "cart", "Add to basket", "Acheter", :taken),
    (de, "hello", "Hello", "Guten Tag", :taken),
    (de, "quit", "Quit", "Quit", :taken),
  )
  expect one_answer(language, key, wording, text).outcome(shop(), key) == outcome
}

test "a late answer doesn't hide the source's own text from a language that falls back to it" {
  var sample = shop()
  sample.set_parent(de, en)
  expect one_answer(de, "quit", "Exit", "Ende").outcome(sample, "quit") == :skipped(:superseded)
}

test "a late answer is outdated, until the source goes back to its wording" {
  var sample = shop()
  one_answer(fr, "quit", "Exit", "Sortir").apply(edit sample, :mine)
  expect sample.own_text(fr, "quit") == "Sortir" and sample.status(fr, "quit") == :outdated
  sample.reword("quit", "Exit")
  expect sample.status(fr, "quit") == :current
}

// Today's source is always `today`.
type Wording = today | earlier | earliest
type Word = one | two
data Cell { text: Word?, approval: (Wording, Word)? }

// One message, in a region and in its parent, and the answer that came for the region.
data Row { parent: Cell, own: Cell, is_in_source: Bool, answer: (Wording, Word) }

fn Cell.is_approved_for(self, wording: Wording) -> Bool {
  @text is some(text) and @approval == (wording, text)
}

// The six rules that README.md gives for deciding an answer, in its words.
fn Row.outcome(self, is_linked: Bool) -> Outcome {
  (wording, text) = @answer
  inherits_current = @own.text is none and @parent.is_approved_for(:today)
  if not @is_in_source { return :skipped(:no_such_key) }
  if @own.text == text and @own.is_approved_for(wording) { return :unchanged }
  if wording != :today and (@own.is_approved_for(:today) or inherits_current) {
    return :skipped(:superseded)
  }

  if @own.text != text and @parent.text == text { return :skipped(:same_as_inherited) }
  if @own.text != text and is_linked { return :skipped(:linked) }
  has_other_text = @own.text is some(own) and own != text
  is_for_its_wording = @own.approval is some((approved, _)) and approved == wording
  if has_other_text and (wording != :today or is_for_its_wording) { :clash } else { :taken }
}

fn language_of(name: Str, cells: [Cell]) -> Language {
  var language = Language { name, messages: Map() }
  for at, cell in cells {
    if cell.text is some(text) { language.messages["{at}"] = text.name }
    if cell.approval is some((wording, text)) {
      language.approvals["{at}"] = Approval { source: wording.name, text: text.name }
    }
  }

  language
}

const region = 2

fn catalog_of(rows: [Row]) -> Catalog {
  var english = Language { name: "en", messages: Map() }
  for at, row in rows {
    if row.is_in_source { english.messages["{at}"] = Wording.today.name }
  }

  var built = Catalog.new([
    english,
    language_of("fr", rows.map(row => row.parent)),
    language_of("fr-CA", rows.map(row => row.own)),
  ])
  built.set_parent(region, 1)
  built
}

// Every state of a message, with every answer.
fn all_rows() -> List<Row> {
  answers = Wording.all.flat_map(wording => Word.all.map(word => (wording, word)))
  var cells = List<Cell>(), rows = List<Row>()
  for text in [none] + Word.all.map(word => some(word)) {
    for approval in [none] + answers.map(answer => some(answer)) {
      cells.push(Cell { text, approval })
    }
  }

  for parent in cells {
    for own in cells {
      for answer in answers {
        for is_in_source in [true, false] { rows.push(Row { parent, own, is_in_source, answer }) }
      }
    }
  }

  rows
}

test "every answer, in every state of a cell and its parent, goes as a plain model says" {
  (is_linked, winner) = (each(false, true), each(Side.all))
  var rows = all_rows(), actual = catalog_of(rows)
  entries = List.filled_by(rows.size, at => po.Entry {
    key: "{at}",
    wording: rows[at].answer.0.name,
    text: rows[at].answer.1.name,
  })

  intake = Intake.new(region, entries, is_linked)
  for at, edit row in rows {
    outcome = row.outcome(is_linked)
    expect intake.outcome(actual, "{at}") == outcome
    if outcome is :taken or (outcome is :clash and winner is :theirs) {
      row.own = Cell { text: row.answer.1, approval: row.answer }
    }
  }

  intake.apply(edit actual, winner)
  is_as_modeled = actual == catalog_of(rows)
  expect is_as_modeled
}

test "a file that the translator hasn't touched has no answers" {
  language = each(1, region)
  file = po.write("fr", worklist.entries(catalog_of(all_rows()), language))
  entries = po.read(file, "fr")
  expect not entries.is_empty() and Intake.new(language, entries, false).answers.is_empty()
}
