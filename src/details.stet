// All that's known about the selected cell.
import diff { Segment }
import extra/term_ui as ui
import extra/tui { Run, Style }
import ./catalog { Catalog, source }
import ./grid { Mark }
import ./review { Review }

pub fn title(catalog: Catalog, language: Size, key: Str) -> Text {
  state = if language == source { "source" } else { Mark.of(catalog, language, key).title }
  "{key} · {catalog.name(language)} · {state}"
}

// A brief account is for a panel that can't scroll. It gives its room to the changed words first.
pub type Extent = whole | brief

pub fn show(catalog: Catalog, language: Size, key: Str, extent: Extent = :whole) {
  if language == source {
    field("Source", plain(catalog.wording(key)))
    return field("Status", plain(translations_summary(catalog, key)))
  }

  match catalog.status(language, key) {
    :current => describe(catalog, language, key, "It was approved for today's source.")
    :missing => describe(catalog, language, key, "It has no translation, so users see the source.")
    :outdated => describe_outdated(catalog, language, key, "", extent)
    :inherited(from) if catalog.inherits_outdated(language, key) =>
      describe_outdated(catalog, from, key, "It comes from {catalog.name(from)}. ", extent)
    :inherited(from) => describe(catalog, language, key, "It comes from {catalog.name(from)}.")
  }

  chain = catalog.fallbacks.chains[language]
  if chain.size > 1 { field("Fallbacks", plain(catalog.names(chain).join(" → "))) }
}

fn describe(catalog: Catalog, language: Size, key: Str, status: Str) {
  field("Source", plain(catalog.wording(key)))
  field("Users see", plain(catalog.shown(language, key)))
  field("Status", plain(status))
}

fn describe_outdated(catalog: Catalog, owner: Size, key: Str, origin: Str, extent: Extent) {
  outdated = Review.of(catalog, owner, key)
  changes = if extent is :brief {
    review.abridged(outdated.source_changes)
  } else {
    outdated.source_changes
  }

  if not changes.is_empty() { field("Changes", changes.map(colored)) }

  // What fills takes only the room that the changes leave.
  ui.column(height: if extent is :brief { :fill } else { :auto }, () => {
    describe(catalog, owner, key, origin + outdated.reason)
    if outdated.approved_text is some(text) { field("Approved", plain(text)) }
  })
}

// Says which languages are in each state, as in "current: de fr  missing: ja".
fn translations_summary(catalog: Catalog, key: Str) -> Text {
  var groups = Map<Str, List<Str>>()
  for language in 1..catalog.languages.size {
    groups.get_or_insert(Mark.of(catalog, language, key).title, []).push(catalog.name(language))
  }

  if groups.is_empty() { return "There are no other languages." }
  groups.map((state, names) => "{state}: {names.join(" ")}").join("   ")
}

fn field(name: Str, take runs: List<Run>) {
  ui.row(() => {
    ui.label(name, style: Style { dim: true }, width: :fixed(11))
    ui.styled_text(runs, width: :fill)
  })
}

pub fn text_field(name: Str, text: Str) { field(name, plain(text)) }

fn plain(text: Str) -> List<Run> { [Run { text: grid.one_line(text) }] }

fn colored(segment: Segment) -> Run {
  style = match segment.kind {
    :removed => Style { color: :red, bold: true }
    :added => Style { color: :green, bold: true }
    :same | :collapsed => Style {}
  }

  Run { text: grid.one_line(review.marked(segment)), style }
}
