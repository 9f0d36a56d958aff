// Why a translation is outdated. The screen and the worklists say it in the same way.
import diff { Segment }
import ./catalog { Catalog }

pub data Review {
  reason: Str,
  // The words of the source, as they changed since the approval. It's empty if they didn't.
  source_changes: List<Segment> = [],
  // The translation that was approved, if the file has another one now.
  approved_text: Str? = none,
}

pub fn Review.of(catalog: Catalog, language: Size, key: Str) -> Review {
  require catalog.status(language, key) is :outdated

  approval = catalog.approval(language, key)
    else return Review { reason: "It has never been approved." }

  is_same_text = catalog.own_text(language, key) == approval.text
  approved_text: Str? = if is_same_text { none } else { approval.text }
  if approval.source == catalog.wording(key) {
    return Review { reason: "It was edited elsewhere after it was approved.", approved_text }
  }

  Review {
    reason: "The source has changed since it was approved.",
    source_changes: diff.words(approval.source, catalog.wording(key)),
    approved_text,
  }
}

// Writes a segment as `git diff --word-diff` does, which makes even a changed space visible.
pub fn marked(segment: Segment) -> Text {
  match segment.kind {
    :removed => "[-{segment.text}-]"
    :added => "\{+{segment.text}+}"
    :same | :collapsed => copy segment.text
  }
}
