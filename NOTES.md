# Notes

## Rules that must always hold
1. A translation is only marked current if it was approved for exactly today's source wording.
2. If I put the source wording back, its translations are current again.
3. Text that a language inherits is never saved as its own.
4. No language falls back to itself, however long the chain.
5. A cell shows what users will see: the text of the nearest language in its chain that has one.
6. Saving never loses a message that I didn't change, even if someone else has just edited the files,
   and never cuts a file down to just those that I did. It changes no byte of a message that nobody
   changed.
7. After a save, each column matches the files, links included, and so does each worklist. A worklist
   has every message that's outdated or missing in its language.
8. When the terminal closes, or at SIGHUP, SIGINT, SIGTERM or SIGQUIT, each unsaved text reaches its
   language's file or unsaved.txt, if the folder can be written. That holds however busy the editor
   is, and whether or not the terminal still takes output.
9. An answer is only ever approved for the wording that it was made from. It's another matter if I
   then approve that text myself.
10. Unless it was listed as a clash and I chose theirs, a late answer replaces no text, and no answer
    replaces one whose cell has an approval for the answer's wording, even if it's been changed since.
11. Taking back a file that the translator hasn't touched changes nothing.
12. A file's arrival never changes a parent that I chose.

## Other rules

### Loading
- A file is a language's exactly if its name is shaped like a tag: two or three letters, and then
  any parts after `-` or `_`. So ui.json is a language. Other files are ignored.
- The source's file decides which rows there are, and their order. Keys are added and removed there,
  outside the editor. Other keys in a translation's file aren't shown, and are kept.
- The program doesn't start if a file is damaged or nested, or if `--source` differs from the
  recorded source. Nor does it if the recorded parents are circular, give the source a parent, or
  have a language in the folder fall back to one that has no file.
- A repeated key or invalid UTF-8 counts as damage, and so does half of a surrogate pair in a
  language's file. The reason names the file and one line, and the key too if a message is at fault.

### Texts and approvals
- A translation that was never approved is outdated. So is one that was changed outside the editor,
  until it's approved or the approved text is put back.
- Only the latest approval is remembered, so going back to a wording from before it isn't current.
- An empty text can't be typed, so a message whose source is empty stays on the worklists. One
  that's in a file counts as the language's own, hides its parent's and is listed for review. `A`
  skips it, and `f` doesn't copy, count or fill it, even if it's approved.
- Typing exactly the text that a cell would inherit is refused. Text that a region already has stays
  its own, even if it equals its parent's.
- In a long message, the panel skips the unchanged words that are far from a change.
- Twins' sources are exactly the same, including case, spaces and punctuation. `f` covers the rows that
  a search hides. It leaves a message missing if its twins disagree, even if one is outdated or
  inherited, or if none is current, and counts those two kinds apart. A filled message has its own
  approval, and doesn't follow its twin afterward.
- Texts that were filled or taken from answers are unsaved changes, and are saved, merged and rescued
  as typed ones are.

### Parents
- A language with no chosen parent falls back to the longest shorter form of its name that has a file,
  as zh-TW does to zh.
- The source language has no parent, but may be one. Then nothing is missing in its child, which
  suits en-GB.
- Choosing a parent, or none, is an unsaved change even if the name already implies it. Repeating a
  choice changes nothing. Each parent in .stale.json counts as chosen.

### Links
- A linked file's texts can be approved, but editing, filling or removing one is refused at once, even
  in the source. A change to its target reaches its column and its worklist at the save.
- `x` is refused in a language if the source's file, or that of a language that it falls back to, is a
  link to its own. If the source becomes such a link after `x`, saving the removal would break rule 6.
  So `s` refuses, and the last save lists it in unsaved.txt and saves my other changes to that file.

### Undo
- A fill, an intake of answers and a choice of parent are each one step, or none if they change
  nothing. Undoing a language's first choice lets it follow its name again. Undo goes back past a
  save, but not past a save or a reload that took in someone else's changes.

### Saving
- A save rewrites only the files that changed. A language's file keeps every byte apart from the
  messages that changed, as it was last read, so someone else's reformatting stays. .stale.json keeps
  only its order and its indentation.
- A changed text is written in place, in plain UTF-8, and commas change only as they must. A new key
  goes last, on a line with the file's indentation and line end, or joins the messages if they're all
  on one line. A removed key takes its line, unless it shares that with another.
- Each file is saved whole or not at all. A save that's cut short between files can leave cells
  outdated, but never wrongly current. If a write fails and the folder then can't be read, whatever
  did reach that one file is later taken for someone else's change.

### Conflicts and deleted files
- "Keep mine" and "take theirs" decide only the conflicts that are listed. If another has arisen
  meanwhile, nothing is saved, and the list is shown again.
- A conflict is decided for a text and its approval together. It's one if I've replaced or removed a
  text that someone else has meanwhile approved. If I only approved a text, and someone else replaced
  it, that's no conflict, and theirs is kept. So is its approval, even one that it had before.
- A file that has gone since it was last read or written is one conflict, if it's .stale.json or a
  language in which I've changed a text. If it's the source and I haven't, a save or a reload is
  refused until it's back.
  - "Keep mine" keeps the whole file as the editor last knew it, with my changes. After a reload,
    that's unsaved until the next save, which doesn't ask again.
  - "Take theirs" drops my texts for that language, and their approvals. It's refused for the source,
    and for a language that another has as its chosen parent. For .stale.json, it keeps only the
    approvals and parents that I haven't saved yet.
- Approvals are kept for a key or a file that has gone, in case it comes back. That file's worklist
  stays as it last was. A reload that takes away a language's column takes the approvals and the
  parent that I haven't saved for it too.

### Quitting and the last save
- `q` and Ctrl-C ask before dropping unsaved changes.
- The last save (rule 8) drops any change that conflicts with the files, a deleted language included.
  It also drops a parent that would now be circular or has no file, and what belongs in a file that's
  damaged or can't be written, which is left as it is. The worklists then follow the files. A further
  hangup or signal of rule 8 doesn't cut it short.
- Standard error lists what the last save drops, and unsaved.txt gets a line with the reason for each
  text, removal, approval or parent. A dropped text's approval gets no line of its own. A text that
  I've changed in an open edit box goes there too, and is neither saved nor approved. Texts are quoted
  as in JSON. If unsaved.txt can't be written, its lines go to standard error.

### Translators
- A message that's missing in a language with a parent is listed in its worklist as waiting, and is
  to be translated by the last language in the chain.
- A hand-out is made from the table as it stands, in the source's order, and saves nothing else. On
  the source's column, `h` writes one for every other language. Each entry has its key as the
  `msgctxt`. An outdated one is fuzzy, and gives the approved wording if that isn't today's. Every
  character survives the round trip. If a file can't be written, `h` stops there, and says which it
  did write.
- The box lists the clashes first, and then the other answers that are late or skipped, in the
  file's order. An answer whose key isn't in the source isn't called late. The box decides the answers
  as `i` read them, even if the file changes meanwhile, and Escape changes nothing. The editor never
  changes that file.
- A PO file is refused whole if it's malformed, isn't UTF-8, repeats a key or its header, has a
  plural entry or a message with no key, or if its header names another language. Fuzzy and empty
  entries count for that, and obsolete ones (`#~`) don't. An empty `Language` names none. The bytes
  decide whether it's UTF-8, whatever charset the header gives.
