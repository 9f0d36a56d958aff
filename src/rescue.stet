// Saves the work of a user who can no longer be asked, as when the terminal has closed. An ordinary
// save stops at the first problem. Nobody will try this one again, so it saves all that it can.
import io
import ./app { App }
import ./contents { Contents }
import ./deletions
import ./folder as files { Reading }
import ./merge { Conflict }

const lock_wait = 5s

// Returns a line about each thing that wasn't saved.
pub fn run(app: App, folder: Path) -> List<Text> fails io.Error {
  // Any write may fail, so the worklists are made from the files as they're found afterward.
  claim before files.write_worklists(_, listed) {
    last files.load_what_it_can returned found and found.contents.agrees_with(listed)
  }

  // It goes on without the lock, since a file that changes after it's read isn't replaced.
  _lock: io.Lock? = io.lock("{folder}/", lock_wait) catch _ { none }
  var reading = files.load_what_it_can(folder, app.base.contents)
  mine = app.base.contents.updated(app.catalog())
  merged = deletions.merge_files(app.base.value, mine, edit reading, :theirs)
  var losses = merged.conflicts.filter_map(conflict_loss)
  var saved = copy merged.contents

  losses += write_languages(edit reading, folder, edit saved)
  for name in saved.drop_unsound_parents(reading.contents.record.parents) {
    losses.push("the parent of {name}, which would be circular or has no file")
  }

  if files.failure_of(() => reading.write_record(folder, saved.record)) is some(reason) {
    losses.push("the approvals and parents: {reason}")
  }

  if files.failure_of(() => write_worklists(folder, reading.contents)) is some(reason) {
    losses.push("the worklists: {reason}")
  }

  losses
}

// My approvals and parents are saved even if the record was deleted.
fn conflict_loss(conflict: Conflict) -> Text? {
  match conflict {
    :message(_, _) | :parent(_) => "{conflict.name()}, which was changed in the files too"
    :deleted(:language(name)) => "the texts in {name}: {name}.json was deleted"
    :deleted(:record) => none
  }
}

// Takes the texts that can't be written out of `saved`, and returns a line for each such file.
fn write_languages(edit reading: Reading, folder: Path, edit saved: Contents) -> List<Text> {
  var losses = List<Text>()
  for name in saved.messages.keys() {
    reason = files.failure_of(() => reading.write_language(folder, name, saved.messages[name]))
      else continue

    losses.push("the texts in {name}: {reason}")
    saved.set_cells(merge.without_my_texts(saved.language(name), reading.contents.language(name)))
    if reading.kept.has(:language(name)) { _ = saved.messages.swap_remove(name) }
  }

  losses
}

// A file that can't be read is taken to be as it was in `before`.
fn write_worklists(folder: Path, before: Contents) {
  files.write_worklists(folder, files.load_what_it_can(folder, before).contents.to_catalog())
}
