// Hands work to translators as PO files.
import ./app { App }
import ./folder as files
import ./po
import ./worklist

// From the source's column, it's for every other language.
pub fn hand_out(edit app: App, folder: Path) {
  var written = List<Text>()
  failure = files.failure_of(() => {
    for language in app.selected_languages() {
      name = app.catalog().name(language)
      entries = worklist.entries(app.catalog(), language)
      files.write_outbox(folder, name, po.write(name, entries))
      written.push("outbox/{name}.po ({entries.size.with_noun("message", "messages")})")
    }
  })

  report = if written.is_empty() { "Wrote nothing." } else { "Wrote {written.join(", ")}." }
  if failure is some(reason) {
    app.warn("Can't hand out: {reason}. {report}")
  } else if written.is_empty() {
    app.tell("Wrote nothing, as there are no other languages.")
  } else {
    app.tell(report)
  }
}
