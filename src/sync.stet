// Saving and reloading. Both start by reading the files again, since the source is often reworded
// in another window while the editor is open.
import ./app { App, Goal }
import ./contents { Contents }
import ./deletions
import ./links
import ./merge { Conflict, Merged, Side }
import ./problems { Problem, failure_of }
import ./storage { Reading }

// The user's answer, and the conflicts that were listed when they gave it. By default there are
// none, so it decides nothing.
pub data Decision { winner: Side = :theirs, listed: Set<Conflict> = Set() }

// How any save or reload starts. `found` is the files as they were just read, with any deleted ones
// that are to be put back, and `mine` is the table in the same form.
pub data Plan { found: Reading, mine: Contents, merged: Merged }

pub fn Plan.new(app: App, take found: Reading, winner: Side) -> Plan {
  mine = app.base.contents.updated(app.catalog())
  merged = deletions.merge_files(app.base.value, mine, edit found, winner)
  Plan { found, mine, merged }
}

// Returns whether it reached its goal, and otherwise leaves a warning or a dialog in `app`.
pub fn run(edit app: App, folder: Path, goal: Goal, decision: Decision = Decision {}) -> Bool {
  app.dialog = none
  var is_done = false
  if failure_of(() => is_done = attempt(edit app, folder, goal, decision)) is some(reason) {
    app.warn("Can't {goal.verb}: {reason}")
  }

  is_done
}

fn attempt(edit app: App, folder: Path, goal: Goal, decision: Decision) -> Bool {
  // What's written is the merge of the files as they were just read with the table as it was, and
  // the user has seen each conflict in it.
  claim before storage.Reading.write(written_over, _, written) {
    last storage.load returned reading
      and written_over.adds_to(reading, (old app).base.value)
      and last deletions.merge_files(base, mine, theirs, winner) returned merged
      and identical(base, (old app).base.value)
      and mine.agrees_with((old app).catalog())
      and identical(theirs, written_over)
      and winner == decision.winner
      and identical(written, merged.contents)
      and decision.listed.has_all(merged.conflicts)
  }

  // Nor does the table give up a change of mine for a conflict that wasn't listed. It becomes the
  // merge, or once that's written, the files.
  claim before App.start_again(_, on_disk, shown) {
    last deletions.merge_files returned merged
      and (identical(shown, merged.contents)
        or (storage.Reading.write returned _ and identical(shown, on_disk.contents)))
      and decision.listed.has_all(merged.conflicts)
  }

  claim if goal is :reload { storage.Reading.write never called }
  claim if succeeds and result and goal is not :reload { storage.Reading.write returned _ }

  _lock = storage.lock(folder)
  source = copy app.base.contents.record.source
  plan = Plan.new(app, storage.load(folder, source), decision.winner)
  if not decision.listed.has_all(plan.merged.conflicts) {
    ask(edit app, plan.merged.conflicts, goal, decision)
    return false
  }

  if decision.winner is :theirs and plan.merged.conflicts.has(:deleted(:language(source))) {
    fail Problem { message: "{source}.json is the source, so its deletion can't be accepted" }
  }

  if goal is :reload { reload(edit app, plan) } else { save(edit app, folder, plan) }
  true
}

fn ask(edit app: App, conflicts: Set<Conflict>, goal: Goal, earlier: Decision) {
  if not earlier.listed.is_empty() { app.warn("The files have changed again, so choose again.") }
  app.dialog = :conflicts(conflicts, goal)
}

fn reload(edit app: App, take plan: Plan) {
  has_news = take_in_news(edit app, plan)
  is_unchanged = not has_news and plan.merged.conflicts.is_empty()
  app.tell(if is_unchanged { "The files haven't changed." } else { "Reloaded." })
  app.mark_reloaded(take plan.found)
}

fn save(edit app: App, folder: Path, take plan: Plan) {
  // This comes before their changes are taken in, so that mine can still be undone.
  links.check_save(folder, plan.found.contents, plan.merged.contents)
  has_news = take_in_news(edit app, plan)

  var reading = take plan.found
  write(edit app, folder, edit reading, plan.merged.contents) catch e {
    app.mark_partly_saved(written_part(folder, reading, plan.merged.contents))
    fail e
  }

  app.mark_saved(reading)
  news = if has_news { ", along with changes that were made elsewhere" } else { "" }
  app.tell("Saved the files and the worklists{news}.")
}

// Brings any changes that were made elsewhere into the table, and returns whether there were some.
fn take_in_news(edit app: App, plan: Plan) -> Bool {
  has_news =
    plan.found.contents != app.base.contents or plan.found.contents.rows() != app.catalog().keys()
  if has_news { app.start_again(plan.found, plan.merged.contents) }
  has_news
}

// The worklists are made from the table, so that first has to catch up with any links.
fn write(edit app: App, folder: Path, edit reading: Reading, wanted: Contents) {
  reading.write(folder, wanted)
  if links.reread(folder, edit reading) { app.start_again(reading, reading.contents) }
  storage.write_worklists(folder, app.catalog())
}

// The next save mustn't take what a failed one wrote for someone else's changes. `known` has the
// writes that succeeded. This looks for another, since a write can fail after replacing its file.
fn written_part(folder: Path, take known: Reading, wanted: Contents) -> Reading {
  now = storage.load(folder, wanted.record.source) catch _ { return known }
  for name, messages in wanted.messages {
    if now.contents.messages.get(name) == messages { known.catch_up(now, :language(name)) }
  }

  if now.contents.record == wanted.record { known.catch_up(now, :record) }
  known
}
