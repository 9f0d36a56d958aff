// Ways for other tests to open the folder app, and to do what a user would, with no screen.
import io

pub fn open_app() -> App { App.new(storage.load("app", none)) }

// The table that an editor would show if it were started now.
pub fn on_disk() -> Catalog { storage.load("app", none).contents.to_catalog() }

pub fn put_on_disk(wanted: Contents) {
  io.make_folders("app")
  io.save("app/en.json", `{}`)
  storage.load("app", none).write("app", wanted)
}

pub fn go_to(edit app: App, language: Size) {
  while app.column < language { app.move_right() }
  while app.column > language { app.move_left() }
}

pub fn type_in(edit app: App, language: Size, key: Str, text: Str) {
  go_to(edit app, language)
  app.draft = text
  app.finish_writing(key)
}

pub fn choose_parent(edit app: App, language: Size, parent: Size?) {
  go_to(edit app, language)
  app.choose_parent(parent)
}
