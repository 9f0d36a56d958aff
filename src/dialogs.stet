// The boxes that open over the grid.
import extra/term_ui as ui
import extra/tui { Style }
import ./app { App, Goal, Notice }
import ./catalog { Catalog, source }
import ./details
import ./grid { one_line }
import ./intake { Intake, Preview }
import ./merge { Conflict }
import ./sync { Decision }

const wide = ui.Length.percent(90)
const narrow = ui.Length.fixed(70)
const max_input_rows = 6

const key_guide = [
  ("arrows", "move, as do Page Up, Page Down, Home and End"),
  ("n", "go to the next message that needs work"),
  ("/", "show only the messages that contain some text"),
  ("v", "view all of a long message"),
  ("Enter", "edit a translation and approve it, or reword the source"),
  ("a", "approve a translation as it is"),
  ("A", "approve all in this language that were never approved"),
  ("f", "fill in what's missing from messages with the same source"),
  ("x", "remove a translation, so that the cell falls back"),
  ("p", "choose this language's parent"),
  ("h", "hand out this language's work, as a PO file in outbox"),
  ("i", "take back its answers, from a PO file in inbox"),
  ("u", "undo"),
  ("r", "reload the files, keeping your changes"),
  ("s", "save the files and the worklists"),
  ("q", "quit"),
]

pub fn show(edit app: App, folder: Path) {
  dialog = app.dialog else return
  match dialog {
    :details(key) => full_details(edit app, key)
    :write(key) => write(edit app, key)
    :adopt(count) => adopt(edit app, count)
    :parent(selected) => parent(edit app, selected)
    :conflicts(listed, goal) => conflicts(edit app, folder, listed, goal)
    :take_back(intake, preview) => take_back(edit app, intake, preview)
    :search => search(edit app)
    :help => help(edit app)
    :quit => quit(edit app, folder)
  }
}

// A long message doesn't fit in the panel below the grid, but a dialog scrolls.
fn full_details(edit app: App, key: Str) {
  ui.dialog("details", details.title(app.catalog(), app.column, key), width: wide, () => {
    scrolling(() => details.show(app.catalog(), app.column, key))
    footer(edit app)
  })
}

fn write(edit app: App, key: Str) {
  ui.dialog("write", details.title(app.catalog(), app.column, key), width: wide, () => {
    scrolling(() => details.show(app.catalog(), app.column, key))
    ui.separator()
    if ui.text_input("text", edit app.draft, max_rows: max_input_rows) { app.finish_writing(key) }

    action = if app.column == source { "rewords the source" } else { "approves this text" }
    ui.label("Enter {action}. Ctrl-J starts a new line.", style: Style { dim: true })
    footer(edit app)
  })
}

fn adopt(edit app: App, count: Size) {
  ui.dialog("adopt", "Approve {app.catalog().name(app.column)}", width: narrow, () => {
    translations = count.with_noun("translation has", "translations have")
    ui.text("{translations} never been approved. Approve all for today's source?")
    if ui.is_pressed(:char('y'), help: "approve") { app.adopt() }
    footer(edit app)
  })
}

fn parent(edit app: App, selected: Size?) {
  ui.dialog("parent", "{app.catalog().name(app.column)} falls back to", width: narrow, () => {
    choices = [none] + List.filled_by(app.catalog().languages.size, language => some(language))
    selected_row = choices.find(selected) else panic("every language has a row")
    row = ui.list("parents", choices.size, selected_row, each => {
      ui.label(chain_from(app.catalog(), choices[each]), style: Style {
        reverse: each == selected_row,
      })
    })

    if row != selected_row { app.dialog = :parent(choices[row]) }
    if ui.is_pressed(:enter, help: "choose") { app.choose_parent(choices[row]) }
    footer(edit app)
  })
}

fn chain_from(catalog: Catalog, parent: Size?) -> Text {
  language = parent else return "no parent"
  catalog.names(catalog.fallbacks.chains[language]).join(" → ")
}

fn conflicts(edit app: App, folder: Path, listed: Set<Conflict>, goal: Goal) {
  ui.dialog("conflicts", "Changed both here and in the files", width: narrow, () => {
    scrolling(() => {
      ui.text(listed.map(conflict => conflict.name()).join(", "))
      if listed.any(conflict => conflict is :deleted(_)) {
        ui.text("\nKeeping yours puts a deleted file back whole, with your changes.")
      }
    })

    ui.text("\nAll other changes are kept, whichever you choose.")
    if ui.is_pressed(:char('m'), help: "keep mine") {
      resolve(edit app, folder, goal, Decision { winner: :mine, listed })
    }

    if ui.is_pressed(:char('t'), help: "take theirs") {
      resolve(edit app, folder, goal, Decision { winner: :theirs, listed })
    }

    footer(edit app)
  })
}

fn resolve(edit app: App, folder: Path, goal: Goal, decision: Decision) {
  if sync.run(edit app, folder, goal, decision) and goal is :save_and_quit { ui.quit() }
}

fn take_back(edit app: App, intake: Frozen<Intake>, preview: Frozen<Preview>) {
  title = "Answers in inbox/{app.catalog().name(intake.language)}.po"
  ui.dialog("take back", title, width: wide, () => {
    describe_answers(app.catalog(), intake.value, preview.value)
    if preview.clashes == 0 {
      if ui.is_pressed(:char('y'), help: "go ahead") { app.take_back(intake, :mine) }
    } else {
      if ui.is_pressed(:char('m'), help: "keep mine") { app.take_back(intake, :mine) }
      if ui.is_pressed(:char('t'), help: "take theirs") { app.take_back(intake, :theirs) }
    }

    footer(edit app)
  })
}

fn describe_answers(catalog: Catalog, intake: Intake, preview: Preview) {
  counts = [
    "{preview.taken.with_commas()} to take",
    preview.clashes.with_noun("clash", "clashes"),
    "{preview.unchanged.with_commas()} unchanged",
    "{preview.skipped.with_commas()} skipped",
  ]

  ui.text(counts.join(", "))
  if preview.taken == 0 and preview.clashes == 0 { ui.text("There's nothing to take.") }
  if preview.listed.is_empty() { return }

  // Unlike `scrolling`, this lays out only what's in sight, as there may be thousands.
  ui.separator()
  ui.scroll_list(
    "answers",
    preview.listed.size,
    at => listed_answer(catalog, intake, preview.listed[at]),
  )
}

fn listed_answer(catalog: Catalog, intake: Intake, key: Str) {
  answer = intake.answers[key]
  outcome = intake.outcome(catalog, key)
  verdict = match outcome {
    :taken => "will be taken as outdated"
    :clash => "clash"
    :unchanged => "unchanged"
    :skipped(skip) => "skipped, as {skip.reason}"
  }

  is_late = intake.is_late(catalog, key)
  lateness = if is_late { "late, " } else { "" }
  ui.text("{one_line(key)}: {lateness}{verdict}", style: Style { bold: true })
  if is_late { details.text_field("Made from", answer.source) }
  if outcome is :clash {
    details.text_field("Mine", catalog.shown(intake.language, key))
  }

  details.text_field("Theirs", answer.text)
}

fn search(edit app: App) {
  ui.dialog("search", "Search", width: narrow, () => {
    if ui.text_input("search", edit app.draft, placeholder: "part of a key or a message") {
      app.set_search(app.draft)
      app.dialog = none
    }

    footer(edit app)
  })
}

fn help(edit app: App) {
  ui.dialog("help", "Keys", width: narrow, () => {
    scrolling(() => {
      for (key, meaning) in key_guide { ui.label(key.pad_end(8) + meaning) }
      ui.text("\nThe number beside a language is the size of its worklist.")
    })

    footer(edit app)
  })
}

fn quit(edit app: App, folder: Path) {
  ui.dialog("quit", "Quit", width: narrow, () => {
    ui.text("You have changes that aren't saved.")
    if ui.is_pressed(:char('s'), help: "save and quit")
        and sync.run(edit app, folder, :save_and_quit) {
      ui.quit()
    }

    if ui.is_pressed(:char('d'), help: "discard them") { ui.quit() }
    footer(edit app)
  })
}

// For the part of a box that can outgrow the screen. It takes only the room that the rest leaves,
// so the input, the warning and the keys stay in sight.
fn scrolling(children: fn()) { ui.scroll("contents", takes_focus: false, children) }

fn footer(edit app: App) {
  if ui.is_pressed(:escape, help: "close") { app.dialog = none }
  ui.separator()
  if app.notice is some(notice) { show_notice(notice) }
  ui.key_help()
}

pub fn show_notice(notice: Notice) {
  ui.text(notice.text, style: Style {
    color: if notice.is_warning { :red } else { :green },
    bold: true,
  })
}
