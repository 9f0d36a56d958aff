# Notes

## Open questions about the spec
- **Is a translation still current after someone changes it outside the editor?** The spec only
  speaks of changes to the source. Nobody knows which wording the new text was made from, so it's
  outdated until it's approved, or until the approved text is put back.
- **What is a translation that has no remembered source,** as they all are on the first run? It's
  outdated, since it may only be current when a remembered source matches.
- **What if the terminal closes while I have unsaved text for a file that's damaged?** Saving it
  would erase what someone may be repairing, so it counts as a conflict and is dropped. The changes
  to other files are saved.
- **Which file format?** The spec names none. Each language is one flat JSON object of strings.

## Rules that must always hold
1. A translation is only marked current if it was approved for exactly today's source wording.
2. If I put the source wording back, its translations are current again.
3. Text that a language inherits is never saved as its own.
4. No language falls back to itself, however long the chain.
5. A cell shows what users will see: the text of the nearest language in its chain that has one.
6. Saving never loses a message that I didn't change, even if someone else has just edited the files.
7. A translator's worklist has every message that's outdated or missing in their language.

## Other rules
- A file is a language's only if its name is shaped like a tag: two or three letters, and then any
  parts after `-` or `_`. Other files are ignored.
- The program doesn't start if a file is damaged or nested, or if `--source` differs from the
  recorded source. Nor does it if the recorded parents are circular, give the source a parent, or
  have a language in the folder fall back to one that has no file.
- Only the latest approval is remembered, so going back to a wording before that isn't current.
- The source language has no parent, but may be one. Then nothing is missing in its child, which
  suits en-GB.
- The source's file decides which rows there are, and their order. Keys are added and removed there,
  outside the editor. Other keys in a translation's file aren't shown, and are kept.
- Approvals are kept for a key or a file that has gone, in case it comes back.
- Typing exactly the text that a cell would inherit is refused. Text that a region already has stays
  its own, even if it equals its parent's.
- An empty text can't be typed. One that's in a file counts as the language's own, and `A` skips it.
- A message that's missing in a language with a parent is listed in its worklist as waiting, and is
  to be translated by the last language in the chain.
- "Keep mine" and "take theirs" decide only the conflicts that are listed. If another has arisen
  meanwhile, nothing is saved, and the list is shown again.
- A conflict is decided for a text and its approval together. If I only approved a text, and someone
  else replaced it and approved theirs, that's no conflict, and theirs is kept.
- A save rewrites only the files that changed. They keep their order and indentation, and new keys
  go at the end.
- Each file is saved whole or not at all. A save that's cut short between files can leave cells
  outdated, but never wrongly current.
- Undo goes back past a save, but not past a save or a reload that took in someone else's changes.
- `q` and Ctrl-C ask before dropping unsaved changes. If the terminal closes or a signal stops the
  program, they're saved, except for any that conflict with the files. That includes a parent that
  would now be circular or has no file, and what belongs in a file that's damaged or can't be
  written. Such a file is left as it is, and standard error lists what wasn't saved.
