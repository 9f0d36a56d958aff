# Notes

## Open questions about the spec
- Should a removal be saved if the source became a link to that file after `x`? The ticket only
  refuses `x` at once, but saving it would delete a source message (rule 6). So `s` refuses, and the
  last save lists the removal in unsaved.txt.

## Rules that must always hold
1. A translation is only marked current if it was approved for exactly today's source wording.
2. If I put the source wording back, its translations are current again.
3. Text that a language inherits is never saved as its own.
4. No language falls back to itself, however long the chain.
5. A cell shows what users will see: the text of the nearest language in its chain that has one.
6. Saving never loses a message that I didn't change, even if someone else has just edited the files.
7. A translator's worklist has every message that's outdated or missing in their language.
8. A save never cuts a file down to just the messages that I changed.
9. When the terminal closes, or at SIGHUP, SIGINT, SIGTERM or SIGQUIT, each unsaved text reaches its
   language's file or unsaved.txt, if the folder can be written. That holds however busy the editor
   is, and whether or not the terminal still takes output.
10. A save changes no byte of a message that nobody changed.
11. An answer is only ever approved for the wording that it was made from. It's another matter if I
    then approve that text myself.
12. Unless it was listed as a clash and I chose theirs, a late answer replaces no text, and no answer
    replaces one whose cell has an approval for the answer's wording, even if it's been changed since.
13. Taking back a file that the translator hasn't touched changes nothing.
14. After a save, each column and each worklist matches the files, links included.
15. A file's arrival never changes a parent that I chose.

## Other rules
- Each language is one flat JSON object of strings.
- A file is a language's exactly if its name is shaped like a tag: two or three letters, and then
  any parts after `-` or `_`. So ui.json is a language. Other files are ignored.
- A name alone gives a language its parent, so zh-TW falls back to zh until I choose with `p`.
- Choosing what the name already implies is an unsaved change, and one step for undo. Undoing it lets
  the language follow its name again, even past a save. Repeating a choice changes nothing. Each
  parent in .stale.json counts as chosen.
- A translation that was never approved is outdated. So is one that was changed outside the editor,
  until it's approved or the approved text is put back.
- Only the latest approval is remembered, so going back to a wording from before it isn't current.
- An empty text can't be typed, so a message whose source is empty stays on the worklists. One
  that's in a file counts as the language's own, hides its parent's and is listed for review, and
  `A` skips it.
- The program doesn't start if a file is damaged or nested, or if `--source` differs from the
  recorded source. Nor does it if the recorded parents are circular, give the source a parent, or
  have a language in the folder fall back to one that has no file. A repeated key, invalid UTF-8 or
  half of a surrogate pair counts as damage. The reason names the file and one line, and the key
  too if a message is at fault.
- The source language has no parent, but may be one. Then nothing is missing in its child, which
  suits en-GB.
- The source's file decides which rows there are, and their order. Keys are added and removed there,
  outside the editor. Other keys in a translation's file aren't shown, and are kept.
- Approvals are kept for a key or a file that has gone, in case it comes back. That file's worklist
  stays as it last was. A reload that takes away a language's column takes the approvals and the
  parent that I haven't saved for it too.
- Editing, filling or removing a text is refused at once if its file is a link, even the source's.
  Approving it isn't.
- If the source becomes a link to a file from which I've removed a text, the last save drops those
  removals (rule 6), and saves my other changes to that file.
- Typing exactly the text that a cell would inherit is refused. Text that a region already has stays
  its own, even if it equals its parent's.
- A message that's missing in a language with a parent is listed in its worklist as waiting, and is
  to be translated by the last language in the chain.
- "Keep mine" and "take theirs" decide only the conflicts that are listed. If another has arisen
  meanwhile, nothing is saved, and the list is shown again.
- A conflict is decided for a text and its approval together. It's one if I've replaced or removed a
  text that someone else has meanwhile approved. If I only approved a text, and someone else replaced
  it, that's no conflict, and theirs is kept. So is its approval, even one that it had before.
- A file that has gone since it was last read or written is one conflict, if it's .stale.json or a
  language in which I've changed a text. "Keep mine" keeps the whole file as the editor last knew
  it, with my changes. After a reload, that's unsaved until the next save, which doesn't ask again.
- A deleted source that I haven't changed isn't asked about. A save or a reload is refused until the
  file is back.
- "Take theirs" drops my texts for a deleted language, and their approvals. It's refused for the
  source, and for a language that another was given as its parent with `p`. For .stale.json, it
  keeps only the approvals and parents that I haven't saved yet.
- A save rewrites only the files that changed. A language's file keeps every byte apart from the
  messages that changed, as it was last read, so someone else's reformatting stays. A changed text
  is written in place, in plain UTF-8, and commas change only as they must.
- A new key goes last, on a line with the file's indentation and line end. If the messages are all
  on one line, it joins them. A removed key takes its line, unless it shares that with another.
- .stale.json keeps only its order and its indentation.
- Each file is saved whole or not at all. A save that's cut short between files can leave cells
  outdated, but never wrongly current. If a write fails and the folder then can't be read, whatever
  did reach that one file is later taken for someone else's change.
- Undo goes back past a save, but not past a save or a reload that took in someone else's changes.
  Nor does it go past a save that changed a link's column.
- `q` and Ctrl-C ask before dropping unsaved changes. If the terminal closes or a signal in rule 9
  comes, they're saved, except for any that conflict with the files, deletions included. The same
  goes for a parent that would now be circular or has no file, and for what belongs in a file that's
  damaged or can't be written. Such a file is left as it is, and standard error lists what wasn't
  saved. The worklists then follow the files, and not what was dropped. A further hangup, SIGINT,
  SIGTERM or SIGQUIT doesn't cut that last save short.
- That save adds a line to unsaved.txt for each text, removal, approval or parent that it drops, with
  the reason. A dropped text's approval gets no line of its own. A text that I've changed in an open
  edit box goes there too, and is neither saved nor approved. If unsaved.txt can't be written, its
  lines go to standard error.
- A hand-out has an entry for each message that the worklist has to review or translate, in the
  source's order. An outdated one is fuzzy, and gives the approved wording if that isn't today's.
  Every character survives the round trip. If a file can't be written, `h` stops there, and says
  which it did write.
- An answer is an entry whose `msgstr` isn't empty and that isn't fuzzy. It's late if its `msgid`
  isn't exactly today's source. README.md has the six rules that decide it. An answer whose key
  isn't in the source isn't called late.
- The box lists the clashes first, and then the other answers that are late or skipped, in the
  file's order. It decides the answers as `i` read them, even if the file changes meanwhile.
- An intake is one step for undo, or none if it takes nothing. It's saved, merged and rescued as
  typed texts are.
- A PO file is refused whole if it's malformed, isn't UTF-8, repeats a key or its header, has a
  plural entry or a message with no key, or if its header names another language. Fuzzy and empty
  entries count for that, and obsolete ones (`#~`) don't. An empty `Language` names none. The bytes
  decide whether it's UTF-8, whatever charset the header gives.
- `f` fills a missing message only if a twin has a current text of the language's own, and every
  twin that's translated in that column shows that same text, even an outdated or inherited one. An
  empty text is neither copied nor counted, even if it's approved, and its cell isn't filled.
- If `f` leaves messages whose twins agree but are all outdated or inherited, it counts them apart
  from those whose twins disagree.
- A fill is one step for undo, or none if it fills nothing. It's saved, merged and rescued as typed
  texts are. A filled message has its own approval, and doesn't follow its twin afterward.
