// Finds the user's changes that didn't reach the files. It compares the outcome with what they had,
// so it doesn't matter what went wrong.
import json
import ./catalog { Language }
import ./contents { Contents }

pub type Loss =
  | text(language: Text, key: Text, text: Text)
  | removal(language: Text, key: Text)
  | approval(language: Text, key: Text)
  | parent(language: Text, parent: Text?)

// Texts are quoted as in JSON, so that each takes one line and can be pasted into its file.
pub fn Loss.line(self, reason: Str) -> Text {
  match self {
    :text(language, key, text) =>
      "The text for {json.quote(key)} in {language}: {json.quote(text)} ({reason})"
    :removal(language, key) => "The removal of {json.quote(key)} in {language} ({reason})"
    :approval(language, key) => "The approval of {json.quote(key)} in {language} ({reason})"
    :parent(language, parent) => "The parent of {language}: {parent else "none"} ({reason})"
  }
}

// Returns the changes from `base` to `mine` that `saved` lacks.
pub fn find(base: Contents, mine: Contents, saved: Contents) -> List<Loss> {
  // Each text that I changed is saved, or is listed whole.
  claim every name: Text, key: Text {
    if mine.cell(name, key).text is some(text) and base.cell(name, key).text != text {
      saved.cell(name, key).text == text or result.has(:text(name, key, text))
    }
  }

  var lost = List<Loss>()
  for name, _ in mine.messages {
    invariant every done: Text, key: Text {
      if not _rest.has(done)
          and mine.cell(done, key).text is some(text)
          and base.cell(done, key).text != text {
        saved.cell(done, key).text == text or lost.has(:text(done, key, text))
      }
    }

    if not mine.has_same_cells(base, name) {
      (before, my, after) = (base.language(name), mine.language(name), saved.language(name))
      lost += lost_texts(before, my, after) + lost_approvals(before, my, after)
      lost += lost_removals(before, my, saved)
    }

    if is_lost(base.record.parents, mine.record.parents, saved.record.parents, name) {
      lost.push(:parent(name, mine.parent(name)))
    }
  }

  lost
}

fn lost_texts(base: Language, mine: Language, saved: Language) -> List<Loss> {
  claim every key, text in mine.messages {
    base.messages.get(key) == text
      or saved.messages.get(key) == text
      or result.has(:text(mine.name, key, text))
  }

  var lost = List<Loss>()
  for key, text in mine.messages {
    if is_lost(base.messages, mine.messages, saved.messages, key) {
      lost.push(:text(mine.name, key, text))
    }
  }

  lost
}

// The approval of a text that was lost goes without saying.
fn lost_approvals(base: Language, mine: Language, saved: Language) -> List<Loss> {
  mine.approvals.keys()
    .filter(
      key => is_lost(base.approvals, mine.approvals, saved.approvals, key)
        and not is_lost(base.messages, mine.messages, saved.messages, key)
    )
    .map(key => Loss.approval(mine.name, key))
}

// A removal from a file that's been deleted is lost too, since that file may come back.
fn lost_removals(base: Language, mine: Language, saved: Contents) -> List<Loss> {
  base.messages.keys()
    .filter(
      key => not mine.messages.has(key)
        and not (saved.messages.get(mine.name) is some(messages) and not messages.has(key))
    )
    .map(key => Loss.removal(mine.name, key))
}

fn is_lost<V: Equal + Copy + Owned>(
  base: Map<Text, V>,
  mine: Map<Text, V>,
  saved: Map<Text, V>,
  key: Str,
) -> Bool {
  mine.get(key) != base.get(key) and mine.get(key) != saved.get(key)
}
