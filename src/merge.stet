// Combines the user's unsaved changes with those that someone else has made to the files. `base` is
// what the files held when they were last read, and `theirs` is what they hold now.
import ./catalog { Language }
import ./contents { Contents }

pub type Side = mine | theirs

// Something that both sides changed, in different ways.
pub type Conflict = message(language: Text, key: Text) | parent(language: Text)

pub fn Conflict.name(self) -> Text {
  match self {
    :message(language, key) => "{key} in {language}"
    :parent(language) => "the parent of {language}"
  }
}

pub data Merged { contents: Contents, conflicts: Set<Conflict> = Set() }

// `winner` decides the conflicts.
pub fn merge(base: Contents, mine: Contents, theirs: Contents, winner: Side) -> Merged {
  var merged = Merged { contents: theirs }
  for name, _ in mine.messages {
    if mine.has_same_cells(base, name) { continue }
    merged.add_language(base.language(name), mine.language(name), theirs.language(name), winner)
  }

  merged.add_parents(base.record.parents, mine.record.parents, theirs.record.parents, winner)
  merged
}

// A conflict is decided for a text and its approval together. Otherwise they can be merged apart,
// because an approval counts only beside the text and the source that it names.
fn Merged.add_language(edit self, base: Language, mine: Language, theirs: Language, winner: Side) {
  keys = conflicting_cells(base, mine, theirs)
  for key in keys { @conflicts.add(:message(mine.name, key)) }
  @contents.set_cells(Language {
    name: mine.name,
    messages: merge_keys(base.messages, mine.messages, theirs.messages, keys, winner),
    approvals: merge_keys(base.approvals, mine.approvals, theirs.approvals, keys, winner),
  })
}

fn Merged.add_parents(
  edit self,
  base: Map<Text, Text?>,
  mine: Map<Text, Text?>,
  theirs: Map<Text, Text?>,
  winner: Side,
) {
  names = conflicting_keys(base, mine, theirs)
  for name in names { @conflicts.add(:parent(name)) }
  @contents.record.parents = merge_keys(base, mine, theirs, names, winner)
}

fn conflicting_cells(base: Language, mine: Language, theirs: Language) -> Set<Text> {
  // If I only approved a text that they've replaced, there's no text of mine to keep.
  approvals = conflicting_keys(base.approvals, mine.approvals, theirs.approvals).filter(
    key => mine.messages.get(key) != base.messages.get(key)
      or theirs.messages.get(key) == base.messages.get(key)
  )

  conflicting_keys(base.messages, mine.messages, theirs.messages).union(approvals)
}

fn conflicting_keys<V: Equal + Copy + Owned>(
  base: Map<Text, V>,
  mine: Map<Text, V>,
  theirs: Map<Text, V>,
) -> Set<Text> {
  keys = base.keys() + mine.keys()
  Set.of(
    keys.filter(
      key => mine.get(key) != base.get(key)
        and theirs.get(key) != base.get(key)
        and mine.get(key) != theirs.get(key)
    )
  )
}

// The entries keep their order on the disk, with my new ones at the end.
fn merge_keys<V: Equal + Copy + Owned>(
  base: Map<Text, V>,
  mine: Map<Text, V>,
  theirs: Map<Text, V>,
  conflicts: Set<Text>,
  winner: Side,
) -> Map<Text, V> {
  // Apart from the conflicts, whatever they changed is as they left it, and the rest is as I did.
  claim every key: Text {
    if conflicts.has(key) {
      result.get(key) == if winner is :mine { mine.get(key) } else { theirs.get(key) }
    } else if theirs.get(key) == base.get(key) {
      result.get(key) == mine.get(key)
    } else {
      result.get(key) == theirs.get(key)
    }
  }

  var merged = copy theirs
  merged.retain((key, _) => mine.has(key) or not takes_mine(base, theirs, conflicts, winner, key))
  for key, value in mine {
    if takes_mine(base, theirs, conflicts, winner, key) { merged[key] = value }
  }

  merged
}

fn takes_mine<V: Equal + Copy + Owned>(
  base: Map<Text, V>,
  theirs: Map<Text, V>,
  conflicts: Set<Text>,
  winner: Side,
  key: Str,
) -> Bool {
  if conflicts.has(key) { winner is :mine } else { theirs.get(key) == base.get(key) }
}
