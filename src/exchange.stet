// Hands work to translators as PO files, and reads the files that they send back.
import io
import ./app { App }
import ./catalog { source }
import ./intake { Intake }
import ./links
import ./po
import ./problems { Problem, failure_of }
import ./worklist

// From the source's column, it's for every other language.
pub fn hand_out(edit app: App, folder: Path) {
  var written = List<Text>()
  failure = failure_of(() => {
    for language in app.selected_languages() {
      name = app.catalog().name(language)
      entries = worklist.entries(app.catalog(), language)
      write_outbox(folder, name, po.write(name, entries))
      written.push("outbox/{name}.po ({entries.size.with_noun("message", "messages")})")
    }
  })

  report = if written.is_empty() { "Wrote nothing." } else { "Wrote {written.join(", ")}." }
  if failure is some(reason) {
    app.warn("Can't hand out: {reason}. {report}")
  } else if written.is_empty() {
    app.tell("Wrote nothing, as there are no other languages.")
  } else {
    app.tell(report)
  }
}

// Opens the box that asks whether to take the answers, or else says why not.
pub fn open_inbox(edit app: App, folder: Path) {
  if app.column == source {
    return app.warn("The source language has no answers to take back.")
  }

  name = copy app.catalog().name(app.column)
  failure = failure_of(() => {
    entries = read_inbox(folder, name) else fail Problem { message: "there's no inbox/{name}.po" }
    app.ask_to_take_back(Intake.new(app.column, entries, links.is_link(folder, name)))
  })

  if failure is some(reason) { app.warn("Can't take back: {reason}") }
}

fn write_outbox(folder: Path, name: Str, text: Str) fails io.Error {
  io.make_folders("{folder}/outbox")
  io.save("{folder}/outbox/{name}.po", text)
}

// Returns none if there's no file for that language.
fn read_inbox(folder: Path, name: Str) -> List<po.Entry>? fails Problem | io.Error {
  bytes = io.read("{folder}/inbox/{name}.po") catch io.Error { reason: :missing, .. } {
    return none
  }

  po.read(bytes, name) catch e {
    fail Problem.at("inbox/{name}.po", bytes, e.offset, e.reason)
  }
}
