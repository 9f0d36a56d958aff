// Combines the user's unsaved changes with those that someone else has made to the files. `base` is
// what the files held when they were last read, and `theirs` is what they hold now.
import ./catalog { Approval, Language }
import ./contents { Cell, Contents, File, cell_in }

pub type Side = mine | theirs

// Something that both sides changed, in different ways.
pub type Conflict = message(language: Text, key: Text) | parent(language: Text) | deleted(File)

pub fn Conflict.name(self) -> Text {
  match self {
    :message(language, key) => "{key} in {language}"
    :parent(language) => "the parent of {language}"
    :deleted(file) => "{file.name()} (deleted)"
  }
}

pub data Merged { contents: Contents, conflicts: Set<Conflict> = Set() }

// `winner` decides the conflicts. This goes message by message, so a save calls it through
// src/deletions.stet, which deals with whole files.
pub fn merge(base: Contents, mine: Contents, theirs: Contents, winner: Side) -> Merged {
  // Every message of every language. I can't have changed a language that I don't have.
  claim every language: Text, key: Text {
    if mine.messages.has(language) {
      is_merged(base, mine, theirs, winner, result, language, key)
    } else {
      is_left_alone(theirs, result, language, key)
    }
  }

  // A message that I didn't change is never lost, whatever I choose.
  claim every language: Text, key: Text {
    if mine.cell(language, key).text == base.cell(language, key).text {
      result.contents.cell(language, key).text == theirs.cell(language, key).text
    }
  }

  // No change to a text is lost without being listed, whether it's theirs or mine.
  claim every language: Text, key: Text {
    spec before = base.cell(language, key).text
    spec after = result.contents.cell(language, key).text
    result.conflicts.has(:message(language, key))
      or ((theirs.cell(language, key).text == before or theirs.cell(language, key).text == after)
        and (not mine.messages.has(language)
          or mine.cell(language, key).text == before
          or mine.cell(language, key).text == after))
  }

  // A text that they've just approved, or typed again, stays unless it's listed. So does its
  // approval, unless I have that text too.
  claim every language: Text, key: Text {
    spec their = theirs.cell(language, key)
    if is_approved(their) and their != base.cell(language, key) {
      result.conflicts.has(:message(language, key))
        or result.contents.cell(language, key) == their
        or (result.contents.cell(language, key) == mine.cell(language, key)
          and mine.cell(language, key).text == their.text)
    }
  }

  claim every name: Text {
    spec before = base.record.parents.get(name)
    spec my = mine.record.parents.get(name)
    spec their = theirs.record.parents.get(name)
    spec is_listed = result.conflicts.has(:parent(name))
    is_listed == (my != before and their != before and my != their)
      and result.contents.record.parents.get(name)
        == if their == before or (is_listed and winner is :mine) { my } else { their }
  }

  claim every file: File { not result.conflicts.has(:deleted(file)) }
  claim result.contents.record.source == theirs.record.source
  claim every name: Text {
    if theirs.messages.has(name) { result.contents.messages.has(name) }
  }

  var merged = Merged { contents: theirs }
  for name, _ in mine.messages {
    invariant every language: Text, key: Text {
      if mine.messages.has(language) and not _rest.has(language) {
        is_merged(base, mine, theirs, winner, merged, language, key)
      } else {
        is_left_alone(theirs, merged, language, key)
      }
    }

    invariant every language: Text { not merged.conflicts.has(:parent(language)) }
    invariant every language: Text {
      if theirs.messages.has(language) { merged.contents.messages.has(language) }
    }

    if mine.has_same_cells(base, name) { continue }
    merged.add_language(base.language(name), mine.language(name), theirs.language(name), winner)
  }

  merged.add_parents(base.record.parents, mine.record.parents, theirs.record.parents, winner)
  merged
}

spec fn is_merged(
  base: Contents,
  mine: Contents,
  theirs: Contents,
  winner: Side,
  merged: Merged,
  language: Text,
  key: Text,
) -> Bool {
  (before, my, their) =
    (base.cell(language, key), mine.cell(language, key), theirs.cell(language, key))
  merged.conflicts.has(:message(language, key)) == is_conflict(before, my, their)
    and merged.contents.cell(language, key) == merged_cell(before, my, their, winner)
}

spec fn is_left_alone(theirs: Contents, merged: Merged, language: Text, key: Text) -> Bool {
  not merged.conflicts.has(:message(language, key))
    and merged.contents.cell(language, key) == theirs.cell(language, key)
}

// Whether the cell's approval is of its text, for whichever wording.
spec fn is_approved(cell: Cell) -> Bool {
  cell.approval is some(approval) and approval.text == cell.text
}

spec fn is_conflict(base: Cell, mine: Cell, theirs: Cell) -> Bool {
  // I replaced or removed a text that they've meanwhile approved.
  if mine.text != base.text
      and theirs.approval != base.approval
      and is_approved(Cell { text: base.text, approval: theirs.approval }) {
    return mine != theirs
  }

  // They changed the text, and not to mine. If I only approved it, I have no text to lose.
  if theirs.text != base.text and theirs.text != mine.text { return mine.text != base.text }

  // The texts can be merged, but we each changed the approval, in different ways.
  mine.approval != base.approval
    and theirs.approval != base.approval
    and mine.approval != theirs.approval
}

spec fn merged_cell(base: Cell, mine: Cell, theirs: Cell, winner: Side) -> Cell {
  if is_conflict(base, mine, theirs) {
    return if winner is :mine { mine } else { theirs }
  }

  // They replaced a text that I at most approved, and theirs is approved. That approval may be the
  // base's, if they typed an approved text again, and mine still mustn't take its place.
  if mine.text == base.text and theirs.text != base.text and is_approved(theirs) { return theirs }

  // Otherwise the text and the approval each come from the side that changed it.
  Cell {
    text: if mine.text != base.text { mine.text } else { theirs.text },
    approval: if theirs.approval != base.approval { theirs.approval } else { mine.approval },
  }
}

// A conflict is decided for a text and its approval together. Otherwise they can be merged apart,
// because an approval counts only beside the text and the source that it names.
fn Merged.add_language(edit self, base: Language, mine: Language, theirs: Language, winner: Side) {
  claim every key: Text {
    @contents.cell(mine.name, key)
      == merged_cell(cell_in(base, key), cell_in(mine, key), cell_in(theirs, key), winner)
  }

  claim every other: Text, key: Text {
    other == mine.name or @contents.cell(other, key) == (old @contents).cell(other, key)
  }

  claim every language: Text, key: Text {
    @conflicts.has(:message(language, key))
      == ((old @conflicts).has(:message(language, key))
        or (language == mine.name
          and is_conflict(cell_in(base, key), cell_in(mine, key), cell_in(theirs, key))))
  }

  claim every name: Text {
    @conflicts.has(:parent(name)) == (old @conflicts).has(:parent(name))
  }

  claim every name: Text {
    if (old @contents).messages.has(name) { @contents.messages.has(name) }
  }

  keys = conflicting_cells(base, mine, theirs)
  for key in keys {
    invariant every language: Text, each: Text {
      @conflicts.has(:message(language, each))
        == ((old @conflicts).has(:message(language, each))
          or (language == mine.name and keys.has(each) and not _rest.has(each)))
    }

    @conflicts.add(:message(mine.name, key))
  }

  @contents.set_cells(Language {
    name: mine.name,
    messages: merge_keys(base.messages, mine.messages, theirs.messages, keys, winner),
    approvals: merge_approvals(base, mine, theirs, keys, winner),
  })
}

// Typing an approved text again leaves its approval as it was. That one still comes before mine, if
// I only approved the text that it replaced.
fn merge_approvals(
  base: Language,
  mine: Language,
  theirs: Language,
  conflicts: Set<Text>,
  winner: Side,
) -> Map<Text, Approval> {
  proved require every key: Text {
    conflicts.has(key) == is_conflict(cell_in(base, key), cell_in(mine, key), cell_in(theirs, key))
  }

  claim every key: Text {
    result.get(key)
      == merged_cell(cell_in(base, key), cell_in(mine, key), cell_in(theirs, key), winner).approval
  }

  retyped = Set.of(
    theirs.approvals.keys().filter(
      key => theirs.messages.get(key) == theirs.approvals[key].text
        and theirs.messages.get(key) != base.messages.get(key)
        and mine.messages.get(key) == base.messages.get(key)
    )
  )

  merged = merge_keys(base.approvals, mine.approvals, theirs.approvals, conflicts, winner)
  pick_entries(merged, theirs.approvals, key => not retyped.has(key))
}

fn Merged.add_parents(
  edit self,
  base: Map<Text, Text?>,
  mine: Map<Text, Text?>,
  theirs: Map<Text, Text?>,
  winner: Side,
) {
  claim every language: Text, key: Text {
    @conflicts.has(:message(language, key)) == (old @conflicts).has(:message(language, key))
      and @contents.cell(language, key) == (old @contents).cell(language, key)
  }

  claim every name: Text {
    @conflicts.has(:parent(name))
      == ((old @conflicts).has(:parent(name)) or conflicting_keys(base, mine, theirs).has(name))
  }

  names = conflicting_keys(base, mine, theirs)
  for name in names {
    invariant every each: Text {
      @conflicts.has(:parent(each))
        == ((old @conflicts).has(:parent(each)) or (names.has(each) and not _rest.has(each)))
    }

    @conflicts.add(:parent(name))
  }

  @contents.record.parents = merge_keys(base, mine, theirs, names, winner)
}

// Returns a merged language as it has to be if its file can't be written. Each text that differs
// from theirs is given up along with its approval, and my other approvals are kept.
pub fn without_my_texts(merged: Language, theirs: Language) -> Language {
  claim every key: Text {
    cell_in(result, key)
      == if merged.messages.get(key) == theirs.messages.get(key) {
        cell_in(merged, key)
      } else {
        cell_in(theirs, key)
      }
  }

  approvals = pick_entries(
    merged.approvals,
    theirs.approvals,
    key => merged.messages.get(key) == theirs.messages.get(key),
  )
  Language { name: theirs.name, messages: theirs.messages, approvals }
}

fn conflicting_cells(base: Language, mine: Language, theirs: Language) -> Set<Text> {
  claim every key: Text {
    result.has(key) == is_conflict(cell_in(base, key), cell_in(mine, key), cell_in(theirs, key))
  }

  // If I only approved a text that they've replaced, there's no text of mine to keep.
  approvals = conflicting_keys(base.approvals, mine.approvals, theirs.approvals).filter(
    key => mine.messages.get(key) != base.messages.get(key)
      or theirs.messages.get(key) == base.messages.get(key)
  )

  conflicting_keys(base.messages, mine.messages, theirs.messages)
    .union(approvals)
    .union(approved_meanwhile(base, mine, theirs))
}

// The keys of the texts that I've replaced or removed, and that they've approved.
fn approved_meanwhile(base: Language, mine: Language, theirs: Language) -> Set<Text> {
  Set.of(
    base.messages.keys().filter(
      key => mine.messages.get(key) != base.messages.get(key)
        and theirs.approvals.get(key) != base.approvals.get(key)
        and theirs.approvals.get(key)?.text == base.messages[key]
        and (mine.messages.get(key) != theirs.messages.get(key)
          or mine.approvals.get(key) != theirs.approvals.get(key))
    )
  )
}

fn conflicting_keys<V: Equal + Copy + Owned>(
  base: Map<Text, V>,
  mine: Map<Text, V>,
  theirs: Map<Text, V>,
) -> Set<Text> {
  claim every key: Text {
    result.has(key)
      == (mine.get(key) != base.get(key)
        and theirs.get(key) != base.get(key)
        and mine.get(key) != theirs.get(key))
  }

  keys = base.keys() + mine.keys()
  Set.of(
    keys.filter(
      key => mine.get(key) != base.get(key)
        and theirs.get(key) != base.get(key)
        and mine.get(key) != theirs.get(key)
    )
  )
}

fn merge_keys<V: Equal + Copy + Owned>(
  base: Map<Text, V>,
  mine: Map<Text, V>,
  theirs: Map<Text, V>,
  conflicts: Set<Text>,
  winner: Side,
) -> Map<Text, V> {
  // Apart from the conflicts, whatever they changed is as they left it, and the rest is as I did.
  claim every key: Text {
    if conflicts.has(key) {
      result.get(key) == if winner is :mine { mine.get(key) } else { theirs.get(key) }
    } else if theirs.get(key) == base.get(key) {
      result.get(key) == mine.get(key)
    } else {
      result.get(key) == theirs.get(key)
    }
  }

  pick_entries(mine, theirs, key => if conflicts.has(key) {
    winner is :mine
  } else {
    theirs.get(key) == base.get(key)
  })
}

// Each key has my entry, or lack of one, if `takes_mine` says so, and otherwise theirs. The entries
// keep their order on the disk, with my new ones at the end.
fn pick_entries<V: Copy + Owned>(
  mine: Map<Text, V>,
  theirs: Map<Text, V>,
  takes_mine: fn(Str) -> Bool,
) -> Map<Text, V> {
  claim every key: Text {
    result.get(key) == if takes_mine(key) { mine.get(key) } else { theirs.get(key) }
  }

  var picked = copy theirs
  picked.retain((key, _) => mine.has(key) or not takes_mine(key))
  for key, value in mine {
    if takes_mine(key) { picked[key] = value }
  }

  picked
}
