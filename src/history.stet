// The changes that the user has made. Undo replays all but the last of them, so no change needs an
// inverse, and no old version takes up memory.
import ./catalog { Catalog, source }

pub type Change =
  | write(language: Size, key: Text, text: Text)
  | approve(language: Size, key: Text)
  // Approves the translations that have never been approved, as a first run needs.
  | adopt(language: Size)
  | remove(language: Size, key: Text)
  | set_parent(language: Size, parent: Size?)

// The catalogs are Frozen so that copying a History is cheap. Each `edit_value` copies a whole one,
// so a loop belongs inside that call, and not around it.
pub type History {
  start: Frozen<Catalog>,
  pub readonly changes: List<Change> = [],
  latest: Frozen<Catalog>,
}

pub fn History.new(take catalog: Catalog) -> History {
  start = Frozen.of(catalog)
  History { start, latest: start }
}

pub fn History.now(self) -> read Catalog { @latest.value }

pub fn History.apply(edit self, take change: Change) {
  @latest.edit_value(catalog => make(edit catalog, change))
  @changes.push(change)
}

// Returns the change that was undone.
pub fn History.undo(edit self) -> Change? {
  last = try @changes.pop()
  var catalog = copy @start.value
  for change in @changes {
    make(edit catalog, change) catch _ { panic("a change that was accepted is accepted again") }
  }

  @latest = Frozen.of(catalog)
  last
}

fn make(edit catalog: Catalog, change: Change) {
  match change {
    :write(language, key, text) if language == source => catalog.reword(key, text)
    :write(language, key, text) => catalog.translate(language, key, text)
    :approve(language, key) => catalog.approve(language, key)
    :adopt(language) => for key in adoptable(catalog, language) { catalog.approve(language, key) }
    :remove(language, key) => catalog.remove(language, key)
    :set_parent(language, parent) => catalog.set_parent(language, parent)
  }
}

// Empty texts are left out, since other tools use them as placeholders.
pub fn adoptable(catalog: Catalog, language: Size) -> List<Text> {
  if language == source { return [] }
  catalog.keys().filter(
    key => catalog.own_text(language, key) is some(text)
      and not text.is_empty()
      and not catalog.languages[language].approvals.has(key)
  )
}
