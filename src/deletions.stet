// Merges the user's changes with a folder from which whole files may have been deleted. A merge of
// single messages would take that for the removal of each, and leave just those that I changed.
import ./contents { Contents, File, Record }
import ./merge { Conflict, Merged, Side }
import ./storage { Reading }

// `known` is the folder as the editor last knew it, and `found` is as it is now. A file that's to
// be kept is put back in `found`, so that writing the result restores it.
pub fn merge_files(known: Reading, mine: Contents, edit found: Reading, winner: Side) -> Merged {
  claim every file: File {
    result.conflicts.has(:deleted(file)) == needs_asking(known, mine, old found, file)
  }

  claim found.adds_to(old found, known)
  claim every file: File {
    if known.has(file) and not (old found).has(file) {
      found.has(file)
        == (known.to_restore.has(file)
          or (winner is :mine and result.conflicts.has(:deleted(file))))
    }
  }

  // A file that has gone is never cut down. It has no texts, or else all that were last known with
  // my changes.
  claim every name: Text, key: Text {
    spec before = known.contents.cell(name, key).text
    spec after = result.contents.cell(name, key).text
    if known.has(:language(name))
        and mine.messages.has(name)
        and not (old found).has(:language(name)) {
      if found.has(:language(name)) {
        after == mine.cell(name, key).text
          or (after == before and result.conflicts.has(:message(name, key)))
      } else {
        after is none
      }
    }
  }

  // In a file that's there, a text that I didn't change stays as it is, and no change is lost
  // without being listed.
  claim every name: Text, key: Text {
    spec before = known.contents.cell(name, key).text
    spec my = mine.cell(name, key).text
    spec their = (old found).contents.cell(name, key).text
    spec after = result.contents.cell(name, key).text
    if (old found).has(:language(name)) {
      if my == before or not mine.messages.has(name) {
        after == their
      } else {
        result.conflicts.has(:message(name, key))
          or (after == my and (their == before or their == my))
      }
    }
  }

  // The rest is the merge of single messages. Only accepting a deletion changes what it's given.
  claim last merge.merge(base, my, theirs, side) returned plain
    and identical(theirs, found.contents)
    and side == winner
    and identical(result.contents, plain.contents)
    and every each in plain.conflicts {
      result.conflicts.has(each)
        or (each is :message(name, _) and result.conflicts.has(:deleted(:language(name))))
    }
    and every each in result.conflicts { each is :deleted(_) or plain.conflicts.has(each) }
    and ((identical(base, known.contents) and identical(my, mine))
      or (winner is :theirs and any file: File { result.conflicts.has(:deleted(file)) }))

  deleted = deleted_files(known, mine, found)
  found.put_back(known, Set.of(known.to_restore.keys()))
  if winner is :mine { found.put_back(known, deleted) }

  plain = merge_messages(known.contents, mine, found.contents, deleted, winner)
  conflicts = list_conflicts(plain.conflicts, deleted)
  proof texts_are_kept(known, mine, old found, found, deleted, winner, plain)
  prove deleted.is_empty() or conflicts.has(:deleted(deleted.keys()[0]))
  Merged { contents: plain.contents, conflicts }
}

// Taking theirs accepts the deletions before the messages are merged.
fn merge_messages(
  known: Contents,
  mine: Contents,
  found: Contents,
  deleted: Set<File>,
  winner: Side,
) -> Merged {
  claim has_merged_texts(known, mine, found, deleted, winner, result)
  claim every file: File { not result.conflicts.has(:deleted(file)) }
  claim last merge.merge(base, my, theirs, side) returned plain
    and identical(theirs, found)
    and side == winner
    and identical(result, plain)
    and ((identical(base, known) and identical(my, mine))
      or (winner is :theirs and not deleted.is_empty()))

  if winner is :mine or deleted.is_empty() { return merge.merge(known, mine, found, winner) }
  (base, changed) = accept(known, mine, deleted)
  prove every name: Text, key: Text { base.cell(name, key).text == known.cell(name, key).text }
  merge.merge(base, changed, found, winner)
}

spec fn has_merged_texts(
  known: Contents,
  mine: Contents,
  found: Contents,
  deleted: Set<File>,
  winner: Side,
  merged: Merged,
) -> Bool {
  every name: Text, key: Text {
    spec before = known.cell(name, key).text
    spec my = mine.cell(name, key).text
    spec their = found.cell(name, key).text
    spec after = merged.contents.cell(name, key).text
    if my == before
        or not mine.messages.has(name)
        or (winner is :theirs and deleted.has(:language(name))) {
      after == their
    } else if their == before or their == my {
      after == my
        or (merged.conflicts.has(:message(name, key)) and winner is :theirs and after == their)
    } else {
      merged.conflicts.has(:message(name, key))
    }
  }
}

// A deleted file is one conflict, whatever else was done to its messages.
fn list_conflicts(others: Set<Conflict>, deleted: Set<File>) -> Set<Conflict> {
  claim every file: File {
    result.has(:deleted(file)) == (deleted.has(file) or others.has(:deleted(file)))
  }

  claim every each in others { result.has(each) or is_covered(each, deleted) }
  claim every each in result { each is :deleted(_) or others.has(each) }
  claim every name: Text, key: Text {
    result.has(:message(name, key))
      == (others.has(:message(name, key)) and not deleted.has(:language(name)))
  }

  var listed = others.filter(each => not is_covered(each, deleted))
  for file in deleted {
    invariant every each: File {
      listed.has(:deleted(each))
        == ((deleted.has(each) and not _rest.has(each)) or others.has(:deleted(each)))
    }

    listed.add(:deleted(file))
  }

  listed
}

fn is_covered(conflict: Conflict, deleted: Set<File>) -> Bool {
  conflict is :message(name, _) and deleted.has(:language(name))
}

spec fn needs_asking(known: Reading, mine: Contents, found: Reading, file: File) -> Bool {
  known.has(file) and not known.to_restore.has(file) and not found.has(file) and match file {
    :language(name) => mine.messages.get(name) != known.contents.messages.get(name)
    :record => true
  }
}

fn deleted_files(known: Reading, mine: Contents, found: Reading) -> Set<File> {
  claim every file: File { result.has(file) == needs_asking(known, mine, found, file) }

  var deleted = Set<File>()
  for name, messages in known.contents.messages {
    invariant every file: File {
      deleted.has(file)
        == (file is :language(each)
          and not _rest.has(each)
          and needs_asking(known, mine, found, file))
    }

    if is_newly_gone(known, found, :language(name)) and mine.messages.get(name) != messages {
      deleted.add(:language(name))
    }
  }

  if is_newly_gone(known, found, :record) { deleted.add(:record) }
  deleted
}

fn is_newly_gone(known: Reading, found: Reading, file: File) -> Bool {
  known.has(file) and not known.to_restore.has(file) and not found.has(file)
}

// Returns the base and my side of the merge, once the deletions are accepted. My texts for a
// deleted language are given up. Of a deleted record, only what I changed is left.
fn accept(take base: Contents, take mine: Contents, deleted: Set<File>) -> (Contents, Contents) {
  claim identical(result.0.messages, (old base).messages)
  claim every name: Text {
    deleted.has(:language(name)) or result.1.messages.get(name) == (old mine).messages.get(name)
  }

  claim every name: Text, key: Text {
    result.1.cell(name, key).text
      == if deleted.has(:language(name)) {
        (old base).cell(name, key).text
      } else {
        (old mine).cell(name, key).text
      }
  }

  for file in deleted {
    invariant every name: Text {
      deleted.has(:language(name)) or mine.messages.get(name) == (old mine).messages.get(name)
    }

    invariant every name: Text, key: Text {
      mine.cell(name, key).text
        == if deleted.has(:language(name)) and not _rest.has(:language(name)) {
          base.cell(name, key).text
        } else {
          (old mine).cell(name, key).text
        }
    }

    if file is :language(name) {
      mine.set_cells(merge.without_my_texts(mine.language(name), base.language(name)))
    }
  }

  if deleted.has(:record) {
    mine.record = changed_part(base, mine)
    base.record = Record { source: base.record.source }
  }

  (base, mine)
}

// A text that I typed keeps its approval, even if that's the one it had before.
fn changed_part(base: Contents, mine: Contents) -> Record {
  var record = Record {
    source: mine.record.source,
    parents: mine.record.parents.filter(
      (name, parent) => base.record.parents.get(name) != some(parent)
    ),
  }

  for name, _ in mine.record.approvals {
    (before, now) = (base.language(name), mine.language(name))
    approvals = now.approvals.filter(
      (key, approval) => before.approvals.get(key) != approval
        or before.messages.get(key) != now.messages.get(key)
    )

    if not approvals.is_empty() { record.approvals[name] = approvals }
  }

  record
}

// The reasoning behind what `merge_files` claims of the texts. `restored` is `found` with the files
// that were put back, and `plain` is the merge of single messages.
proof fn texts_are_kept(
  known: Reading,
  mine: Contents,
  found: Reading,
  restored: Reading,
  deleted: Set<File>,
  winner: Side,
  plain: Merged,
) {
  require every file: File { deleted.has(file) == needs_asking(known, mine, found, file) }
  require restored.adds_to(found, known)
  require every file: File {
    restored.has(file)
      == (found.has(file)
        or (known.has(file)
          and (known.to_restore.has(file) or (winner is :mine and deleted.has(file)))))
  }

  require has_merged_texts(known.contents, mine, restored.contents, deleted, winner, plain)

  // A file that stays deleted gets no texts.
  claim every name: Text, key: Text {
    if known.has(:language(name))
        and mine.messages.has(name)
        and not restored.has(:language(name)) {
      plain.contents.cell(name, key).text is none
    }
  } by {
    prove restored.contents.cell(name, key).text is none
    prove mine.cell(name, key).text == known.contents.cell(name, key).text
      or (winner is :theirs and deleted.has(:language(name)))
  }

  // A file that's put back has my text, or else the old one and a conflict that will be listed.
  claim every name: Text, key: Text {
    if mine.messages.has(name)
        and restored.has(:language(name))
        and not found.has(:language(name))
        and plain.contents.cell(name, key).text != mine.cell(name, key).text {
      plain.contents.cell(name, key).text == known.contents.cell(name, key).text
        and plain.conflicts.has(:message(name, key))
        and not deleted.has(:language(name))
    }
  } by {
    prove restored.contents.cell(name, key).text == known.contents.cell(name, key).text
    prove winner is :mine or not deleted.has(:language(name))
  }

  // A file that's there is merged as it was found.
  claim every name: Text, key: Text {
    if found.has(:language(name)) {
      restored.contents.cell(name, key).text == found.contents.cell(name, key).text
        and not deleted.has(:language(name))
    }
  }
}
