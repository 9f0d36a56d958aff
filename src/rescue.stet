// Saves the work of a user who can no longer be asked, as when the terminal has closed. An ordinary
// save stops at the first problem. Nobody will try this one again, so it saves all that it can, and
// adds the rest to unsaved.txt.
import io
import ./app { App }
import ./contents { Contents }
import ./links
import ./losses { Loss }
import ./merge
import ./obstacles { Obstacles }
import ./problems { failure_of }
import ./storage { Reading }
import ./sync { Plan }

pub const unsaved_name = "unsaved.txt"

// Returns a short report, with a line about each thing that wasn't saved.
pub fn run(app: App, folder: Path) -> List<Text> {
  // Any write may fail, so the worklists are made from the files as they're found afterward.
  claim before storage.write_worklists(_, listed) {
    last storage.load_what_it_can returned found and found.contents.agrees_with(listed)
  }

  if app.is_saved() { return keep_unsaved(app, folder, []) }

  // It goes on without the lock, since a file that changes after it's read isn't replaced.
  _lock: io.Lock? = storage.lock(folder) catch _ { none }
  plan = Plan.new(app, storage.load_what_it_can(folder, app.base.contents), :theirs)
  var reading = take plan.found
  var obstacles = Obstacles { conflicts: plan.merged.conflicts }
  write_what_it_can(edit reading, folder, plan.merged.contents, edit obstacles)

  // If a file that I chose to keep couldn't be put back, all of it is lost.
  missing = reading.to_restore.keys()
  lost =
    losses.find(app.base.contents.without(missing), plan.mine, reading.contents.without(missing))
  lines = lost.filter_map(loss => obstacles.line_for(loss))
  var report = obstacles.report() + keep_unsaved(app, folder, lines)

  if failure_of(() => write_worklists(folder, reading.contents)) is some(reason) {
    report.push("the worklists: {reason}")
  }

  report
}

fn write_what_it_can(
  edit reading: Reading,
  folder: Path,
  take saved: Contents,
  edit obstacles: Obstacles,
) {
  for name in saved.messages.keys() {
    reason = failure_of(() => {
      if links.spare_source(folder, reading.contents, edit saved, name) {
        obstacles.source_target = name
      }

      reading.write_language(folder, name, saved.messages[name])
    }) else continue

    obstacles.failures[:language(name)] = reason
    saved.set_cells(merge.without_my_texts(saved.language(name), reading.contents.language(name)))
    if reading.to_restore.has(:language(name)) { _ = saved.messages.swap_remove(name) }
  }

  obstacles.unsound_parents = saved.drop_unsound_parents(reading.contents.record.parents)
  if failure_of(() => reading.write_record(folder, saved.record)) is some(reason) {
    obstacles.failures[:record] = reason
  }
}

// Adds the lines to unsaved.txt, with any text from the edit box, and returns what's to be
// reported.
fn keep_unsaved(app: App, folder: Path, take lines: List<Text>) -> List<Text> {
  var report = List<Text>()
  if app.key_being_changed() is some(key) {
    language = app.catalog().name(app.column)
    lines.push(Loss.text(language, key, app.draft).line("it was still in the edit box"))
    report.push("{key} in {language}, which was still in the edit box")
  }

  if lines.is_empty() { return report }
  add_unsaved(folder, lines) catch e {
    report.push("{unsaved_name}: {e.unquoted()}. It was to have:\n{lines.join("\n")}")
  }

  report
}

// Only the user ever takes anything out of this file.
fn add_unsaved(folder: Path, lines: [Text]) fails io.Error {
  io.append_lines("{folder}/{unsaved_name}", lines.join("\n") + "\n")
}

pub fn has_unsaved(folder: Path) -> Bool fails io.Error { io.exists("{folder}/{unsaved_name}") }

// A file that can't be read is taken to be as it was in `before`.
fn write_worklists(folder: Path, before: Contents) {
  storage.write_worklists(folder, storage.load_what_it_can(folder, before).contents.to_catalog())
}
