// What each language's translator has to do.
import json
import ./catalog { Catalog, source }
import ./po
import ./review { Review, marked }

// A region waits for its parent's translator, so that the same message isn't translated twice.
pub table Task | heading: Str {
  review       | "To review"
  translate    | "To translate"
  wait         | "Waiting for a parent language"
}

pub fn Task.of(catalog: Catalog, language: Size, key: Str) -> Task? {
  require language < catalog.languages.size, catalog.has(key)

  spec status = catalog.status(language, key)

  claim (result is not none)
    == (status is :outdated | :missing
      or (status is :inherited(from) and catalog.status(from, key) is :outdated))
  claim (result == Task.review) == (status is :outdated)
  claim (result == Task.translate)
    == (status is :missing and catalog.fallbacks.parent(language) is none)

  match catalog.status(language, key) {
    :current => none
    :outdated => :review
    :missing => if catalog.fallbacks.parent(language) is none { :translate } else { :wait }
    :inherited(_) => if catalog.inherits_outdated(language, key) { :wait } else { none }
  }
}

// Nobody waits for a translation that no translator has been asked for.
pub proof fn someone_is_asked(catalog: Catalog, language: Size, key: Str) {
  require language < catalog.languages.size, catalog.has(key)
  require Task.of(catalog, language, key) == Task.wait

  claim any ancestor in catalog.fallbacks.chains[language] {
    Task.of(catalog, ancestor, key) is some(:translate | :review)
  }
}

fn keys_with(task: Task, catalog: Catalog, language: Size) -> List<Text> {
  require language < catalog.languages.size

  claim every key, _ in catalog.languages[source].messages {
    result.has(key) == (Task.of(catalog, language, key) == task)
  }

  catalog.keys().filter(key => Task.of(catalog, language, key) == task)
}

// The work that's handed out, in the source's order. What waits for a parent is left out.
pub fn entries(catalog: Catalog, language: Size) -> List<po.Entry> {
  require language < catalog.languages.size

  claim every entry in result {
    catalog.has(entry.key)
      and Task.of(catalog, language, entry.key) is some(:review | :translate)
      and entry.wording == catalog.wording(entry.key)
      and (entry.is_fuzzy or entry.text == "")
  }

  claim every key, _ in catalog.languages[source].messages {
    if Task.of(catalog, language, key) is some(:review | :translate) {
      any entry in result { entry.key == key }
    }
  }

  catalog.keys()
    .filter(key => Task.of(catalog, language, key) is some(:review | :translate))
    .map(key => po_entry(catalog, language, key))
}

fn po_entry(catalog: Catalog, language: Size, key: Str) -> po.Entry {
  require language < catalog.languages.size, catalog.has(key)

  wording = catalog.wording(key)
  text = catalog.own_text(language, key) else return po.Entry { key, wording }
  var entry = po.Entry { key, wording, text, is_fuzzy: true }
  if catalog.approval(language, key) is some(approval) and approval.source != wording {
    entry.previous_wording = approval.source
  }

  entry
}

// Messages are quoted as in JSON, so that their spaces and line breaks can be seen.
pub fn text(catalog: Catalog, language: Size) -> Text {
  require source < language < catalog.languages.size

  var sections = ""
  for task in Task.all {
    keys = keys_with(task, catalog, language)
    if not keys.is_empty() { sections += "\n== {task.heading} ({keys.size}) ==\n" }
    for key in keys {
      sections += "\n{json.quote(key)}\n{entry(catalog, language, key)}"
    }
  }

  if sections.is_empty() { sections = "\nThere's nothing to do.\n" }
  "Worklist for {catalog.name(language)}. Each save rewrites this file, so don't type in it.\n{sections}"
}

fn entry(catalog: Catalog, language: Size, key: Str) -> Text {
  wording = field("Source", catalog.wording(key))
  match catalog.status(language, key) {
    :outdated => wording + outdated_entry(catalog, language, key)
    :inherited(from) =>
      "{wording}{outdated_entry(catalog, from, key)}  It comes from {catalog.name(from)}.\n"
    :missing => wording
    :current => panic("a current translation has no task")
  }
}

fn outdated_entry(catalog: Catalog, owner: Size, key: Str) -> Text {
  review = Review.of(catalog, owner, key)
  var lines = ""
  if not review.source_changes.is_empty() {
    lines += field("Changes", review.source_changes.map(marked).join(""))
  }

  lines += field("Text", catalog.shown(owner, key))
  if review.approved_text is some(approved) { lines += field("Approved", approved) }
  "{lines}  {review.reason}\n"
}

fn field(name: Str, text: Str) -> Text { "  {"{name}:".pad_end(10)}{json.quote(text)}\n" }
