// A Session runs the view with no terminal.
import extra/tui { Frame }
import ./contents { Contents }
import ./samples { shop_contents }

const down = "\x1b[B"
const right = "\x1b[C"
const left = "\x1b[D"
const page_down = "\x1b[6~"

type Editor { app: App, session: ui.Session }

fn Editor.new(loaded: Contents = shop_contents(), size: (Int, Int) = (100, 24)) -> Editor {
  Editor { app: App.new(loaded), session: ui.Session.new(size, grid.theme) }
}

fn Editor.frame(edit self) -> Frame {
  @session.render((edit provider) => with ui.View = edit provider { show(edit @app) })
}

// Types the keys, and returns the screen with each run of spaces made into one.
fn Editor.press(edit self, keys: Str) -> Text {
  @session.send_keys(keys)
  @frame().text().lines().map(line => line.words().list().join(" ")).join("\n")
}

fn screen_after(keys: Str) -> Text {
  var editor = Editor.new()
  editor.press(keys)
}

test "each cell shows its mark and what users see" {
  expect screen_after("").lines()[1..5] == [
    "key en (source) de fr fr-CA→fr",
    "cart Add to cart ✗ Add to cart ! Au panier ↑! Au panier",
    "hello Hello ! Hallo ✓ Bonjour ✓ Allô",
    "quit Quit ✗ Quit ✗ Quit ✗ Quit",
  ]
}

test "the arrows move the selected cell, and stop at the edges" {
  var editor = Editor.new()
  _ = editor.press(left + down + right.repeat(9) + left)
  expect ui.highlighted_text(editor.frame()).trim() == "✓ Bonjour"
}

test "a narrow screen keeps the source beside the selected language" {
  var editor = Editor.new(size: (60, 24))
  expect editor.press("").contains("key en (source) de ›\n")
  expect editor.press(right + right).contains("key en (source) ‹ fr ›\n")
}

test "selecting an outdated cell shows the words that changed in the source" {
  expect not screen_after("").contains("basket")
  screen = screen_after(right + right)
  expect screen.contains("cart · fr · outdated")
  expect screen.contains(`Changes Add to [-basket-]{+cart+}`)
}

test "an inherited cell says where it comes from, and what changed there" {
  screen = screen_after(right.repeat(3))
  expect screen.contains("It comes from fr.") and screen.contains("Fallbacks fr-CA → fr")
  expect screen.contains(`[-basket-]{+cart+}`)
}

test "a source cell sums up its translations" {
  expect screen_after(down).contains("outdated: de current: fr fr-CA")
}

test "v shows a message that's too long for the panel" {
  var loaded = shop_contents()
  loaded.messages["en"]["cart"] = "word ".repeat(600) + "finally"
  var editor = Editor.new(loaded)
  expect not editor.press("").contains("finally")
  expect editor.press("v" + page_down.repeat(3)).contains("finally")
}
