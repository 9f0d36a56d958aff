// Why a translation is outdated. The screen and the worklists say it in the same way.
import diff { Segment }
import ./catalog { Catalog }

// How many bytes of unchanged text an abridged message keeps on each side of a change.
const context_size = 24

pub data Review {
  reason: Str,
  // The words of the source, as they changed since the approval. It's empty if they didn't.
  source_changes: List<Segment> = [],
  // The translation that was approved, if the file has another one now.
  approved_text: Str? = none,
}

pub fn Review.of(catalog: Catalog, language: Size, key: Str) -> Review {
  require catalog.status(language, key) is :outdated

  approval = catalog.approval(language, key)
    else return Review { reason: "It has never been approved." }

  is_same_text = catalog.own_text(language, key) == approval.text
  approved_text: Str? = if is_same_text { none } else { approval.text }
  if approval.source == catalog.wording(key) {
    return Review { reason: "It was edited elsewhere after it was approved.", approved_text }
  }

  Review {
    reason: "The source has changed since it was approved.",
    source_changes: diff.words(approval.source, catalog.wording(key)),
    approved_text,
  }
}

// Writes a segment as `git diff --word-diff` does, which makes even a changed space visible.
pub fn marked(segment: Segment) -> Text {
  match segment.kind {
    :removed => "[-{segment.text}-]"
    :added => "\{+{segment.text}+}"
    :same | :collapsed => copy segment.text
  }
}

// Puts an ellipsis in place of the middle of each long run of unchanged words. A run at an end of
// the message keeps only the side that's next to a change.
pub fn abridged(segments: [Segment]) -> List<Segment> {
  var kept = List<Segment>()
  for at, segment in segments {
    if segment.kind is not :same or segment.text.size <= 3 * context_size {
      kept.push(segment)
      continue
    }

    if at > 0 {
      kept.push(Segment { kind: :same, text: first_words(segment.text) })
    }

    kept.push(Segment { kind: :collapsed, text: " … " })
    if at + 1 < segments.size {
      kept.push(Segment { kind: :same, text: last_words(segment.text) })
    }
  }

  kept
}

// A text that has no spaces is cut between two characters.
fn first_words(text: Str) -> Str {
  start = text.first_bytes(context_size)
  (words, _) = start.cut_last(' ')
  if words.is_empty() { start } else { words }
}

fn last_words(text: Str) -> Str {
  end = text.last_bytes(context_size)
  if end.cut(' ') is (_, some(words)) and not words.is_empty() { words } else { end }
}
