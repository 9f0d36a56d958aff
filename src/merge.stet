// Combines the user's unsaved changes with those that someone else has made to the files. `base` is
// what the files held when they were last read, and `theirs` is what they hold now.
import ./contents { Contents, Record }

pub type Side = mine | theirs

// `conflicts` names each thing that both sides changed, in different ways.
pub data Merged { contents: Contents, conflicts: List<Text> }

// `winner` decides the conflicts. Texts and approvals can be merged apart, because an approval
// counts only beside the text and the source that it names.
pub fn merge(base: Contents, mine: Contents, theirs: Contents, winner: Side) -> Merged {
  var conflicts = Set<Text>()
  messages = merge_languages(base.messages, mine.messages, theirs.messages, winner, edit conflicts)
  approvals = merge_languages(
    base.record.approvals,
    mine.record.approvals,
    theirs.record.approvals,
    winner,
    edit conflicts,
  )

  parents = merge_keys(base.record.parents, mine.record.parents, theirs.record.parents, winner)
  for name in conflicting_keys(base.record.parents, mine.record.parents, theirs.record.parents) {
    conflicts.add("the parent of {name}")
  }

  Merged {
    contents: Contents {
      messages,
      record: Record { source: theirs.record.source, parents, approvals },
    },
    conflicts: conflicts.keys(),
  }
}

fn merge_languages<V: Equal + Copy + Owned>(
  base: Map<Text, Map<Text, V>>,
  mine: Map<Text, Map<Text, V>>,
  theirs: Map<Text, Map<Text, V>>,
  winner: Side,
  edit conflicts: Set<Text>,
) -> Map<Text, Map<Text, V>> {
  var merged = copy theirs
  for name, my_entries in mine {
    base_entries = base.get(name) else Map()
    if my_entries == base_entries { continue }

    their_entries = theirs.get(name) else Map()
    entries = merge_keys(base_entries, my_entries, their_entries, winner)

    // A language that they deleted comes back only if there's something of mine to keep in it.
    if theirs.has(name) or not entries.is_empty() { merged[name] = entries }
    for key in conflicting_keys(base_entries, my_entries, their_entries) {
      conflicts.add("{key} in {name}")
    }
  }

  merged
}

// The entries keep their order on the disk, with my new ones at the end.
fn merge_keys<V: Equal + Copy + Owned>(
  base: Map<Text, V>,
  mine: Map<Text, V>,
  theirs: Map<Text, V>,
  winner: Side,
) -> Map<Text, V> {
  // Whatever I didn't change is as they left it, and whatever only I changed is as I left it.
  claim every key: Text {
    if mine.get(key) == base.get(key) {
      result.get(key) == theirs.get(key)
    } else if theirs.get(key) == base.get(key) or winner is :mine {
      result.get(key) == mine.get(key)
    } else {
      result.get(key) == theirs.get(key)
    }
  }

  var merged = copy theirs
  merged.retain((key, _) => mine.has(key) or not takes_mine(base, mine, theirs, winner, key))
  for key, value in mine {
    if takes_mine(base, mine, theirs, winner, key) { merged[key] = value }
  }

  merged
}

fn takes_mine<V: Equal + Copy + Owned>(
  base: Map<Text, V>,
  mine: Map<Text, V>,
  theirs: Map<Text, V>,
  winner: Side,
  key: Str,
) -> Bool {
  mine.get(key) != base.get(key) and (winner is :mine or theirs.get(key) == base.get(key))
}

fn conflicting_keys<V: Equal + Copy + Owned>(
  base: Map<Text, V>,
  mine: Map<Text, V>,
  theirs: Map<Text, V>,
) -> List<Text> {
  keys = base.keys() + mine.keys().filter(key => not base.has(key))
  keys.filter(
    key => mine.get(key) != base.get(key)
      and theirs.get(key) != base.get(key)
      and mine.get(key) != theirs.get(key)
  )
}
