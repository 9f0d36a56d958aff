// Moving about the table, and keys that change nothing.
import server/scenarios
import ../main { press, screen, start, with_files }
import ./folders { letters_and_region }
import /test/keys { append, enter, right, up }

test "on the source's column, n goes to the next message that has work in any language"
    with scenarios {
  with_files(letters_and_region, () => {
    editor = start()
    press(editor, "n", "c · en")
    press(editor, up + append("2"), "B2")
    press(editor, "n", "c · en")
    press(editor, "n", "b · en")
  })
}

test "a key that has nothing to do leaves nothing to save or to undo" with scenarios {
  with_files(letters_and_region, () => {
    editor = start()
    press(editor, "p", "The source language has no parent.")
    press(editor, right + "a", "It's already current.")
    press(editor, enter, "Enter approves")
    press(editor, enter + "u", "There's nothing to undo.")
    expect not screen(editor).contains("Enter approves") and not screen(editor).contains("unsaved")
  })
}
