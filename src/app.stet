// The state of the editor, and what the user can do to it. There are no ports here.
import ./catalog { Catalog }
import ./contents { Contents }

pub type Dialog = details(key: Text)

// The state is copied for each key that's pressed, so its large parts are Frozen.
pub type App {
  pub readonly catalog: Catalog,
  // The key of each row of the grid.
  pub readonly rows: Frozen<List<Text>>,
  pub row: Size = 0,
  // A column's position is also its language's.
  pub readonly column: Size = 0,
  pub dialog: Dialog? = none,
}

pub fn App.new(loaded: Contents) -> App {
  catalog = loaded.to_catalog()
  App { rows: Frozen.of(catalog.keys()), catalog }
}

// The key of the selected row, or none if there are no rows.
pub fn App.key(self) -> Text? { @rows.value.get(@row) }

pub fn App.move_left(edit self) {
  if @column > 0 { @column -= 1 }
}

pub fn App.move_right(edit self) {
  if @column + 1 < @catalog.languages.size { @column += 1 }
}

pub fn App.select(edit self, row: Size, column: Size) {
  require column < @catalog.languages.size

  (@row, @column) = (row, column)
}
