# Reviews

## 2027-01-06, at 83febf6

### What I tried
I read the code, and ran the built program on real terminals:
- Fills: twice, undone past a save, from two editors, and before a hangup with a conflict.
- Odd text in the edit box and the word differences: tabs, CR LF, control characters, joiners,
  pastes and an 80 KB message. Keys pressed under an open box, and screens down to 1×1.
- PO files through gettext's own tools and back, untouched and answered.
- Files that were cut short, deleted, linked or had a byte-order mark, a damaged `.stale.json`, and
  the whole folder replaced while in use.
- Four signals, and a terminal that was closed during a save, after Ctrl-Z and while frozen.
- 20,000 messages in 21 languages, with a 68 MB `.stale.json`. No save took much over 2 s.

### Bugs
**1. A signal loses all unsaved work if the terminal has frozen.**
- Input: run it on a 160×40 pseudo-terminal. en.json has 3,000 messages, where `kN` is
  `Hi <N × 7919> ` five times over, and de.json is `{"k0": "Hallo"}`. Press Right, Enter, `Z` and
  Enter, so that it shows "unsaved". Now stop reading the terminal's output but keep it open, as a
  hung emulator or a stalled connection does. Send Page Down five times, and then SIGTERM.
- Right: de.json has "HalloZ". NOTES.md says that unsaved changes are saved "if the terminal closes
  or a signal stops the program", and the folder can be written. Killing a frozen editor from
  another window is just when a user relies on that.
- It did: ended by the signal 6 s later. de.json still had "Hallo", and there was no `unsaved.txt`.
  Standard error had "stopped: the grace period after a signal ran out", and nothing about the text.
  With twenty Page Downs, SIGHUP did the same. The text was saved with only two Page Downs, or if
  the terminal was read or closed 3 s after the signal.

**2. Half of a surrogate pair in `.stale.json` isn't refused.** This one is minor.
- Input: en.json is `{"k": "Hi"}`, fr.json is `{"k": "Salut"}`, and `.stale.json` is
  `{"source":"en","approvals":{"fr":{"k":{"source":"Hi \ud800","text":"Salut"}}}}`.
- Right: it doesn't start, and names the file and the line. NOTES.md counts that as damage.
- It did: started with no warning, and showed U+FFFD as part of the approved wording.

### Known gaps, for the owner to decide
README.md or NOTES.md allows each of these. I saw each happen, and each could hurt a user.
1. **A late answer can end up current.** Take "14 jours", made from "14 days", when the source says
   "30 days". Hang up while `.stale.json` is damaged, as by a merge conflict, and then mend that
   file. `A` now marks "14 jours" current for "30 days". `unsaved.txt` says that an approval was
   dropped, but not that it was for another wording.
2. **A late answer replaces newer work, and the box doesn't show that work.** fr is approved for
   wording B, the source moves on to C, and an answer for the older A comes back. The box says "will
   be taken as outdated", with no "Mine" line. After a save, B's text is in no file, and putting B
   back doesn't make the cell current.
3. **A link's column and worklist are wrong after a save.** no.json links to nb.json. Remove a text
   from nb, and save. no still shows it as ✓ and `worklists/no.txt` lacks it, though no's users now
   see the source. `q` quits without a word, so that worklist stays wrong, against rule 7. A fill of
   nb reaches no.json in the same way, though the ticket says "no other language's file".
4. **A hangup accepts the deletion of `.stale.json`.** Delete it, with one typed text unsaved, and
   hang up. The new file has that one approval alone, there's no `unsaved.txt`, and the program says
   "Saved your changes." The other approvals were still in memory, and `s` would have asked.
5. **A reload drops unsaved approvals if a language's file is briefly away.** Press `A` on fr, move
   fr.json away, press `r`, put it back and press `r`. It says only "Reloaded.", and `u` can't help.

I also saw that a PO file that's cut off between two lines of its last `msgstr` gives a half
sentence that's taken as current. The file is still valid PO, and the box doesn't list that answer.
