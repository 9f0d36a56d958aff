// The changes that the user has made. Undo replays all but the last of them, so no change needs an
// inverse, and no old version takes up memory.
import ./catalog { Catalog, only_language_differs, source }
import ./intake { Intake }
import ./merge { Side }
import ./twins

pub type Change =
  | write(language: Size, key: Text, text: Text)
  | approve(language: Size, key: Text)
  // Approves the translations that have never been approved, as a first run needs.
  | adopt(language: Size)
  | fill(language: Size)
  | remove(language: Size, key: Text)
  | choose_parent(language: Size, parent: Size?)
  | take_back(Frozen<Intake>, winner: Side)

// The catalogs are Frozen so that copying a History is cheap. Each `edit_value` copies a whole one,
// so a loop belongs inside that call, and not around it.
pub type History {
  start: Frozen<Catalog>,
  pub readonly changes: List<Change> = [],
  latest: Frozen<Catalog>,
}

pub fn History.new(take catalog: Catalog) -> History {
  start = Frozen.of(catalog)
  History { start, latest: start }
}

pub fn History.now(self) -> read Catalog { @latest.value }

pub fn History.apply(edit self, take change: Change) {
  claim if old change is :adopt(language) {
    succeeds and is_adopted((old self).now(), @now(), language)
  }

  claim if old change is :fill(language) {
    succeeds and twins.is_filled((old self).now(), @now(), language)
  }

  claim if old change is :take_back(intake, winner) {
    succeeds and intake.value.is_applied((old self).now(), @now(), winner)
  }

  @latest.edit_value(catalog => make(edit catalog, change))
  @changes.push(change)
}

// Returns the change that was undone.
pub fn History.undo(edit self) -> Change? {
  claim if result is none { identical(@now(), (old self).now()) }

  undone = try @changes.pop()
  var catalog = copy @start.value
  for change in @changes {
    make(edit catalog, change) catch _ { panic("a change that was accepted is accepted again") }
  }

  @latest = Frozen.of(catalog)
  undone
}

fn make(edit catalog: Catalog, change: Change) {
  claim if change is :adopt(language) { succeeds and is_adopted(old catalog, catalog, language) }
  claim if change is :fill(language) {
    succeeds and twins.is_filled(old catalog, catalog, language)
  }

  claim if change is :take_back(intake, winner) {
    succeeds and intake.value.is_applied(old catalog, catalog, winner)
  }

  match change {
    :write(language, key, text) if language == source => catalog.reword(key, text)
    :write(language, key, text) => catalog.translate(language, key, text)
    :approve(language, key) => catalog.approve(language, key)
    :adopt(language) => adopt(edit catalog, language)
    :fill(language) => twins.fill(edit catalog, language)
    :remove(language, key) => catalog.remove(language, key)
    :choose_parent(language, parent) => catalog.choose_parent(language, parent)
    :take_back(intake, winner) => intake.value.apply(edit catalog, winner)
  }
}

fn adopt(edit catalog: Catalog, language: Size) {
  require language < catalog.languages.size

  claim succeeds and is_adopted(old catalog, catalog, language)

  keys = adoptable(catalog, language)
  for at, key in keys {
    invariant only_language_differs(old catalog, catalog, language)
    invariant catalog.languages[language].messages == (old catalog).languages[language].messages
    invariant every each: Text {
      if keys[..at].has(each) {
        catalog.has(each) and catalog.status(language, each) is :current
      } else {
        catalog.approval(language, each) == (old catalog).approval(language, each)
      }
    }

    catalog.approve(language, key)
  }
}

// An approval that exists is never renewed, as that would hide a change to the source. The messages
// that have a text and no approval become current, and nothing else changes.
pub spec fn is_adopted(before: Catalog, after: Catalog, language: Size) -> Bool {
  only_language_differs(before, after, language) and every key: Text {
    after.own_text(language, key) == before.own_text(language, key)
      and if language != source
          and before.has(key)
          and before.approval(language, key) is none
          and before.own_text(language, key) is some(text)
          and text != "" {
            after.status(language, key) is :current
          } else {
            after.approval(language, key) == before.approval(language, key)
          }
  }
}

// Empty texts are left out, since other tools use them as placeholders.
pub fn adoptable(catalog: Catalog, language: Size) -> List<Text> {
  if language == source { return [] }
  catalog.keys().filter(
    key => catalog.own_text(language, key) is some(text)
      and not text.is_empty()
      and catalog.approval(language, key) is none
  )
}
