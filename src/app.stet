// The state of the editor, and what the user can do to it. There are no ports here.
import unicode
import ./catalog { Catalog, is_same_cell, only_language_differs, source }
import ./contents { Contents }
import ./fallbacks
import ./history { Change, History }
import ./intake { Intake, Preview }
import ./merge { Conflict, Side }
import ./storage { Reading }
import ./twins
import ./worklist { Task }

pub table Goal  | verb: Str {
  save          | "save"
  save_and_quit | "save"
  reload        | "reload"
}

pub type Dialog =
  | details(key: Text)
  | write(key: Text)
  | adopt(count: Size)
  | parent(selected: Size?)
  | conflicts(Set<Conflict>, Goal)
  | take_back(Frozen<Intake>, Frozen<Preview>)
  | search
  | help
  | quit

pub data Notice { text: Text, is_warning: Bool }

// The state is copied for each key that's pressed, so its large parts are Frozen.
pub type App {
  // What the files held when they were last read or saved.
  pub readonly base: Frozen<Reading>,
  history: History,
  // The history's changes as of the last save. It's none if no undo can get back to the files.
  saved_changes: List<Change>?,
  // The size of each language's worklist.
  pub readonly task_counts: List<Size> = [],
  pub readonly search: Text = "",
  // The key of each row of the grid. A row stays after an edit, even if it no longer matches.
  pub readonly rows: Frozen<List<Text>>,
  pub row: Size = 0,
  // A column's position is also its language's.
  pub readonly column: Size = 0,
  pub dialog: Dialog? = none,
  // What has been typed into the dialog.
  pub draft: Text = "",
  pub notice: Notice? = none,
}
  // The number beside a language is never out of date.
  claim @task_counts == count_tasks(@history.now())

pub fn App.new(take loaded: Reading) -> App {
  catalog = loaded.contents.to_catalog()
  App {
    base: Frozen.of(loaded),
    task_counts: count_tasks(catalog),
    rows: Frozen.of(catalog.keys()),
    history: History.new(catalog),
    saved_changes: List<Change>(),
  }
}

// Carries on from files that someone else has changed. `merged` is those with the user's changes.
pub fn App.start_again(edit self, on_disk: Reading, merged: Contents) {
  catalog = merged.to_catalog()
  @column = catalog.find(@catalog().name(@column)) else source
  @base = Frozen.of(on_disk)
  @task_counts = count_tasks(catalog)
  @history = History.new(catalog)
  @saved_changes = if merged == on_disk.contents { List<Change>() } else { none }
  @set_search(@search)
}

fn count_tasks(catalog: Catalog) -> List<Size> {
  keys = catalog.keys()
  List.filled_by(
    catalog.languages.size,
    language => keys.count(key => has_task(catalog, language, key)),
  )
}

fn has_task(catalog: Catalog, language: Size, key: Str) -> Bool {
  Task.of(catalog, language, key) is not none
}

pub fn App.is_saved(self) -> Bool { @saved_changes == @history.changes }

// A deleted file that the user chose to keep is unsaved until it's put back.
pub fn App.mark_reloaded(edit self, take on_disk: Reading) {
  if not on_disk.to_restore.is_empty() { @saved_changes = none }
  @base = Frozen.of(on_disk)
}

// A save that fails may have written some of the files.
pub fn App.mark_partly_saved(edit self, take on_disk: Reading) {
  @base = Frozen.of(on_disk)
  @saved_changes = none
}

pub fn App.mark_saved(edit self, take saved: Reading) {
  @base = Frozen.of(saved)
  @saved_changes = @history.changes
}

pub fn App.catalog(self) -> read Catalog { @history.now() }

// The key of the selected row, or none if there are no rows.
pub fn App.key(self) -> Text? { @rows.value.get(@row) }

pub fn App.tell(edit self, text: Str) { @notice = Notice { text, is_warning: false } }

pub fn App.warn(edit self, text: Str) { @notice = Notice { text, is_warning: true } }

pub fn App.move_left(edit self) {
  if @column > 0 { @column -= 1 }
}

pub fn App.move_right(edit self) {
  if @column + 1 < @catalog().languages.size { @column += 1 }
}

// The source's column stands for all of the other languages.
pub fn App.selected_languages(self) -> List<Size> {
  if @column != source { return [@column] }
  List.filled_by(@catalog().languages.size - 1, at => at + 1)
}

// Goes to the next row that has work in this language, or from the source's column, in any.
pub fn App.move_to_next_task(edit self) {
  count = @rows.value.size
  languages = @selected_languages()
  for step in 1..=count {
    row = (@row + step) % count
    for language in languages {
      if has_task(@catalog(), language, @rows.value[row]) {
        @row = row
        return
      }
    }
  }

  @tell("Nothing here is outdated or missing.")
}

pub fn App.start_searching(edit self) {
  @draft = @search
  @dialog = :search
}

// Keeps the rows whose key or text in any language has these words, in either case.
pub fn App.set_search(edit self, take search: Text) {
  selected = @key()
  wanted = unicode.fold_simple(search)
  @rows = Frozen.of(@catalog().keys().filter(key => mentions(@catalog(), key, wanted)))
  @search = search
  @row = @rows.value.find_where(key => key == selected) else 0
}

fn mentions(catalog: Catalog, key: Str, folded: Str) -> Bool {
  unicode.fold_simple(key).contains(folded)
    or catalog.languages.any(
      language => language.messages.get(key) is some(text)
        and unicode.fold_simple(text).contains(folded)
    )
}

// If the search hides the message, it's cleared.
fn App.select(edit self, language: Size, key: Str) {
  if not @rows.value.any(each => each == key) { @set_search("") }
  @row = @rows.value.find_where(each => each == key) else panic("every message has a row")
  @column = language
}

// Makes the change and closes the dialog, or else says why it was refused.
fn App.apply(edit self, change: Change) {
  @history.apply(change) catch e {
    return match e {
      catalog.Refusal(refusal) => @warn(refusal.message)
      fallbacks.Circular(circle) =>
        @warn("Refused, as {contents.describe_circle(@catalog().names(circle.chain))}.")
    }
  }

  @task_counts = count_tasks(@history.now())
  @dialog = none
}

pub fn App.start_writing(edit self, key: Str) {
  @draft = @first_draft(key)
  @dialog = :write(key)
}

// An inherited cell starts from its parent's text, since a region's usually differs only a little.
fn App.first_draft(self, key: Str) -> Str {
  if @catalog().status(@column, key) is :missing { "" } else { @catalog().shown(@column, key) }
}

// The key of the message in the edit box, if that's open and the user has changed its text.
pub fn App.key_being_changed(self) -> Text? {
  if @dialog is some(:write(key)) and @draft != @first_draft(key) { key } else { none }
}

pub fn App.finish_writing(edit self, key: Str) {
  if @catalog().status(@column, key) is :current and @catalog().shown(@column, key) == @draft {
    @dialog = none
  } else if @draft.is_empty() {
    @warn("Users would see nothing. To remove a translation, press Esc and then x.")
  } else {
    @apply(:write(@column, key, @draft))
  }
}

pub fn App.approve(edit self, key: Str) {
  if @column != source and @catalog().status(@column, key) is :current {
    return @tell("It's already current.")
  }

  @apply(:approve(@column, key))
}

pub fn App.remove(edit self, key: Str) { @apply(:remove(@column, key)) }

pub fn App.ask_to_adopt(edit self) {
  count = history.adoptable(@catalog(), @column).size
  if count == 0 {
    return @tell("This column has nothing that awaits its first approval.")
  }

  @dialog = :adopt(count)
}

pub fn App.adopt(edit self) {
  claim history.is_adopted((old self).catalog(), @catalog(), @column)

  @apply(:adopt(@column))
}

// A fill that fills nothing leaves nothing to save or to undo.
pub fn App.fill(edit self) {
  require @column < @catalog().languages.size

  spec before = (old self).catalog()
  spec language = old @column

  claim twins.is_filled(before, @catalog(), language)

  // Only missing messages of this language change. Each gets a text that isn't empty, and that the
  // language already had as its own, approved for the very same wording, under a twin's key.
  claim only_language_differs(before, @catalog(), language)
  claim every key: Text {
    is_same_cell(before, @catalog(), language, key) or any twin: Text {
      twins.are_twins(before, key, twin)
        and before.status(language, key) is :missing
        and before.approval(language, twin) is some(approval)
        and approval.source == before.wording(key)
        and approval.text != ""
        and before.own_text(language, twin) == approval.text
        and @catalog().own_text(language, key) == approval.text
    }
  }

  if @column == source { return @warn("The source language has nothing to fill in.") }

  plan = twins.plan(@catalog(), @column)
  if not plan.texts.is_empty() { @apply(:fill(@column)) }
  @tell(plan.report())
}

pub fn App.ask_to_take_back(edit self, take intake: Intake) {
  preview = intake.preview(@catalog())
  @dialog = :take_back(Frozen.of(intake), Frozen.of(preview))
}

// An intake that takes nothing leaves nothing to save or to undo.
pub fn App.take_back(edit self, intake: Frozen<Intake>, winner: Side) {
  require source < intake.language < @catalog().languages.size

  spec before = (old self).catalog()
  spec language = intake.language

  claim intake.value.is_applied(before, @catalog(), winner)

  // An answer is only ever approved for the wording that it was made from.
  claim every key: Text {
    is_same_cell(before, @catalog(), language, key) or intake.value.is_in(@catalog(), key)
  }

  // A current translation stays, unless it's a clash and the user chose theirs. It's still current.
  claim every key, _ in before.languages[source].messages {
    if before.status(language, key) is :current {
      @catalog().status(language, key) is :current
        and (is_same_cell(before, @catalog(), language, key)
          or (winner is :theirs
            and intake.answers.has(key)
            and intake.value.outcome(before, key) is :clash))
    }
  }

  // Unless it's a clash and the user chose theirs, a text only gives way to a current one, and only
  // if nothing in its cell had been approved for today's wording.
  claim every key, wording in before.languages[source].messages {
    if before.own_text(language, key) is some(text) and @catalog().own_text(language, key) != text {
      (winner is :theirs
          and intake.answers.has(key)
          and intake.value.outcome(before, key) is :clash)
        or (@catalog().status(language, key) is :current
          and not (before.approval(language, key) is some(approval) and approval.source == wording))
    }
  }

  // No text is added to a link or changed in one, and none is copied from a parent.
  claim every key, _ in before.languages[source].messages {
    @catalog().own_text(language, key) == before.own_text(language, key)
      or not (intake.is_linked
        or (before.status(language, key) is :inherited(_)
          and @catalog().own_text(language, key) == before.shown(language, key)))
  }

  claim if intake.answers.is_empty() {
    identical(@history, old @history) and @saved_changes == old @saved_changes
  }

  count = intake.value.chosen(@catalog(), winner).size
  if count == 0 { @dialog = none } else { @apply(:take_back(intake, winner)) }
  @tell("Took {count.with_noun("answer", "answers")}.")
}

pub fn App.ask_for_parent(edit self) {
  if @column == source { return @warn("The source language has no parent.") }
  @dialog = :parent(@catalog().fallbacks.parent(@column))
}

pub fn App.choose_parent(edit self, parent: Size?) {
  if @catalog().has_chosen_parent(@column) and parent == @catalog().fallbacks.parent(@column) {
    @dialog = none
  } else {
    @apply(:choose_parent(@column, parent))
  }
}

// Selects what was undone, so that the user sees it.
pub fn App.undo(edit self) {
  change = @history.undo() else return @tell("There's nothing to undo.")
  @task_counts = count_tasks(@history.now())
  match change {
    :write(language, key, _) | :approve(language, key) | :remove(language, key) => {
      @select(language, key)
      @tell("Undid a change to {key} in {@catalog().name(language)}.")
    }
    :adopt(language) | :choose_parent(language, _) => {
      @column = language
      @tell("Undid a change to {@catalog().name(language)}.")
    }
    :fill(language) => {
      @column = language
      @tell("Undid filling in {@catalog().name(language)}.")
    }
    :take_back(intake, _) => {
      @column = intake.language
      @tell("Undid taking the answers for {@catalog().name(@column)}.")
    }
  }
}
