// Saves the work of a user who can no longer be asked, as when the terminal has closed. An ordinary
// save stops at the first problem. Nobody will try this one again, so it saves all that it can, and
// adds the rest to unsaved.txt.
import io
import ./app { App }
import ./contents { Contents }
import ./links
import ./losses { Loss }
import ./merge
import ./obstacles { Obstacles }
import ./problems { failure_of }
import ./storage { Reading }
import ./sync { Plan }

pub const unsaved_name = "unsaved.txt"

// A save in progress. `wanted` starts as the merge, and gives up whatever can't be written.
type LastSave { reading: Reading, wanted: Contents, obstacles: Obstacles }

// Returns a short report, with a line about each thing that wasn't saved.
pub fn run(app: App, folder: Path) -> List<Text> {
  // Any write may fail, so the worklists are made from the files as they're found afterward.
  claim before storage.write_worklists(_, listed) {
    last storage.load_what_it_can returned found and found.contents.agrees_with(listed)
  }

  if app.is_saved() { return keep_unsaved(app, folder, []) }

  // It goes on without the lock, since a file that changes after it's read isn't replaced.
  _lock: io.Lock? = storage.lock(folder) catch _ { none }
  plan = Plan.new(app, storage.load_what_it_can(folder, app.base.contents), :theirs)
  Plan { found, mine, merged } = take plan
  var save = LastSave {
    reading: found,
    wanted: merged.contents,
    obstacles: Obstacles { conflicts: merged.conflicts },
  }

  save.write_what_it_can(folder)

  lines = save.lost_lines(app.base.contents, mine)
  var report = save.obstacles.report() + keep_unsaved(app, folder, lines)
  if failure_of(() => write_worklists(folder, save.reading.contents)) is some(reason) {
    report.push("the worklists: {reason}")
  }

  report
}

fn LastSave.write_what_it_can(edit self, folder: Path) {
  for name in @wanted.messages.keys() {
    failure = failure_of(() => {
      @spare_source(folder, name)
      @reading.write_language(folder, name, @wanted.messages[name])
    })

    if failure is some(reason) { @give_up_texts(name, reason) }
  }

  @obstacles.unsound_parents = @wanted.drop_unsound_parents(@reading.contents.record.parents)
  if failure_of(() => @reading.write_record(folder, @wanted.record)) is some(reason) {
    @obstacles.failures[:record] = reason
  }
}

fn LastSave.spare_source(edit self, folder: Path, name: Str) fails io.Error {
  if links.spare_source(folder, @reading.contents, edit @wanted, name) {
    @obstacles.source_target = name
  }
}

// The record mustn't approve the texts that weren't written, or name a parent that has no file.
fn LastSave.give_up_texts(edit self, name: Str, reason: Str) {
  @obstacles.failures[:language(name)] = reason
  @wanted.set_cells(
    merge.without_my_texts(@wanted.language(name), @reading.contents.language(name))
  )
  if @reading.to_restore.has(:language(name)) { _ = @wanted.messages.swap_remove(name) }
}

// Returns the lines for unsaved.txt about the changes from `base` to `mine` that weren't written.
fn LastSave.lost_lines(self, base: Contents, mine: Contents) -> List<Text> {
  // If a file that I chose to keep couldn't be put back, all of it is lost.
  missing = @reading.to_restore.keys()
  lost = losses.find(base.without(missing), mine, @reading.contents.without(missing))
  lost.filter_map(loss => @obstacles.line_for(loss))
}

// Adds the lines to unsaved.txt, with any text from the edit box, and returns what's to be
// reported.
fn keep_unsaved(app: App, folder: Path, take lines: List<Text>) -> List<Text> {
  var report = List<Text>()
  if app.key_being_changed() is some(key) {
    language = app.catalog().name(app.column)
    lines.push(Loss.text(language, key, app.draft).line("it was still in the edit box"))
    report.push("{key} in {language}, which was still in the edit box")
  }

  if lines.is_empty() { return report }
  add_unsaved(folder, lines) catch e {
    report.push("{unsaved_name}: {e.unquoted()}. It was to have:\n{lines.join("\n")}")
  }

  report
}

// Only the user ever takes anything out of this file.
fn add_unsaved(folder: Path, lines: [Text]) fails io.Error {
  io.append_lines("{folder}/{unsaved_name}", lines.join("\n") + "\n")
}

pub fn has_unsaved(folder: Path) -> Bool fails io.Error { io.exists("{folder}/{unsaved_name}") }

// A file that can't be read is taken to be as it was in `before`.
fn write_worklists(folder: Path, before: Contents) {
  storage.write_worklists(folder, storage.load_what_it_can(folder, before).contents.to_catalog())
}
