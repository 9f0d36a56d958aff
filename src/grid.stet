// The grid, which has a row for each message and a column for each language.
import extra/term_ui as ui
import extra/tui { Run, Style }
import ./app { App }
import ./catalog { Catalog, source }

// The selected row is only bold, so that the selected cell can stand out in it.
pub const theme = ui.Theme {
  selection: Style { bold: true },
  inactive_selection: Style { bold: true },
}

const min_column_width = 19
const max_key_width = 32

// Each has a symbol as well as a color, for terminals and people that can't tell colors apart.
pub table Mark       | symbol: Str | title: Str               | style: Style {
  current            | "✓"         | "current"                | Style { color: :green }
  outdated           | "!"         | "outdated"               | Style { color: :yellow }
  missing            | "✗"         | "missing"                | Style { color: :red }
  inherited          | "↑"         | "inherited"              | Style { color: :cyan }
  inherited_outdated | "↑!"        | "inherited and outdated" | Style { color: :magenta }
}

pub fn Mark.of(catalog: Catalog, language: Size, key: Str) -> Mark {
  require language < catalog.languages.size, catalog.has(key)

  spec status = catalog.status(language, key)

  claim (result is :current) == (status is :current)
  claim (result is :outdated) == (status is :outdated)
  claim (result is :missing) == (status is :missing)
  claim (result is :inherited)
    == (status is :inherited(from) and catalog.status(from, key) is :current)

  match catalog.status(language, key) {
    :current => :current
    :outdated => :outdated
    :missing => :missing
    :inherited(_) if catalog.inherits_outdated(language, key) => :inherited_outdated
    :inherited(_) => :inherited
  }
}

pub fn show(edit app: App) {
  ui.with_size((width, _) => {
    key_width = min(width / 5, max_key_width)
    room = max((width - key_width) / (min_column_width + 1) - 1, 1)
    languages = visible_languages(app.catalog().languages.size, room, app.column)
    titles = languages.map(language => title(app, language, languages))
    var columns: List<ui.TableColumn> = [ui.TableColumn { title: "key", width: :fixed(key_width) }]
    for text in titles { columns.push(ui.TableColumn { title: text }) }

    app.row = ui.table_list("grid", columns, app.rows.value.size, app.row, (row, column) => {
      key = app.rows.value[row]
      if column == 0 { return ui.label(key) }
      language = languages[column - 1]
      cell(app.catalog(), language, key, is_selected: row == app.row and language == app.column)
    })
  })

  if ui.is_pressed(:left) { app.move_left() }
  if ui.is_pressed(:right) { app.move_right() }
}

// The source is always shown. The others are shown `room` at a time, and the last page is full.
fn visible_languages(count: Size, room: Size, selected: Size) -> List<Size> {
  require room > 0

  page_start = 1 + max(selected - 1, 0) / room * room
  first = max(min(page_start, count - room), 1)
  var languages: List<Size> = [source]
  for language in first..min(first + room, count) { languages.push(language) }
  languages
}

// The arrows at the ends say that more languages are out of sight.
fn title(app: App, language: Size, visible: [Size]) -> Text {
  var text = copy app.catalog().name(language)
  if language == source { return "{text} (source)" }
  if app.catalog().fallbacks.parent(language) is some(parent) {
    text += "→{app.catalog().name(parent)}"
  }

  if app.task_counts[language] > 0 { text += " ({app.task_counts[language]})" }
  if not visible.has(language - 1) { text = "‹ {text}" }
  if language + 1 < app.catalog().languages.size and not visible.has(language + 1) { text += " ›" }
  text
}

fn cell(catalog: Catalog, language: Size, key: Str, is_selected: Bool) {
  if language == source {
    return ui.label(one_line(catalog.wording(key)), style: Style { reverse: is_selected })
  }

  ui.styled_text(cell_runs(catalog, language, key, is_selected), wraps: false)
}

// A translation's cell has its mark, and then what its users see.
fn cell_runs(catalog: Catalog, language: Size, key: Str, is_selected: Bool) -> List<Run> {
  require source < language < catalog.languages.size, catalog.has(key)

  claim result.size == 2 and result[1].text == one_line(catalog.shown(language, key))
  claim match catalog.status(language, key) {
    :current => result[0].text == "✓ "
    :outdated => result[0].text == "! "
    :missing => result[0].text == "✗ "
    :inherited(from) if catalog.status(from, key) is :current => result[0].text == "↑ "
    :inherited(_) => result[0].text == "↑! "
  }

  mark = Mark.of(catalog, language, key)
  text = one_line(catalog.shown(language, key))
  is_borrowed = catalog.own_text(language, key) is none
  [
    Run { text: "{mark.symbol} ", style: Style { ..mark.style, reverse: is_selected } },
    Run { text, style: Style { dim: is_borrowed, italic: is_borrowed, reverse: is_selected } },
  ]
}

// An empty message would otherwise look like no message at all.
pub fn one_line(text: Str) -> Text {
  if text.is_empty() { "(empty)" } else { text.replace("\n", "↵") }
}

// The last mark is left out, since it's two of the others side by side.
pub fn legend() {
  runs = Mark.all.filter(mark => mark != :inherited_outdated).flat_map(mark => [
    Run { text: mark.symbol, style: mark.style },
    Run { text: " {mark.title}  ", style: Style { dim: true } },
  ])

  ui.styled_text(runs, wraps: false, width: :fill)
}
