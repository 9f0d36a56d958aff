# Reviews

## 2027-01-06, at 83febf6

### What I tried
I read the code, and ran the built program on real terminals:
- Fills: twice, undone past a save, from two editors, and before a hangup with a conflict.
- Odd text in the edit box and the word differences: tabs, CR LF, control characters, joiners,
  pastes and an 80 KB message. Keys pressed under an open box, and screens down to 1×1.
- PO files through gettext's own tools and back, untouched and answered.
- Files that were cut short, deleted, linked or had a byte-order mark, a damaged `.stale.json`, and
  the whole folder replaced while in use.
- Four signals, and a terminal that was closed during a save, after Ctrl-Z and while frozen.
- 20,000 messages in 21 languages, with a 68 MB `.stale.json`. No save took much over 2 s.

### Bugs
**1. A signal loses all unsaved work if the terminal has frozen.**
- Input: run it on a 160×40 pseudo-terminal. en.json has 3,000 messages, where `kN` is
  `Hi <N × 7919> ` five times over, and de.json is `{"k0": "Hallo"}`. Press Right, Enter, `Z` and
  Enter, so that it shows "unsaved". Now stop reading the terminal's output but keep it open, as a
  hung emulator or a stalled connection does. Send Page Down five times, and then SIGTERM.
- Right: de.json has "HalloZ". NOTES.md says that unsaved changes are saved "if the terminal closes
  or a signal stops the program", and the folder can be written. Killing a frozen editor from
  another window is just when a user relies on that.
- It did: ended by the signal 6 s later. de.json still had "Hallo", and there was no `unsaved.txt`.
  Standard error had "stopped: the grace period after a signal ran out", and nothing about the text.
  With twenty Page Downs, SIGHUP did the same. The text was saved with only two Page Downs, or if
  the terminal was read or closed 3 s after the signal.

**2. Half of a surrogate pair in `.stale.json` isn't refused.** This one is minor.
- Input: en.json is `{"k": "Hi"}`, fr.json is `{"k": "Salut"}`, and `.stale.json` is
  `{"source":"en","approvals":{"fr":{"k":{"source":"Hi \ud800","text":"Salut"}}}}`.
- Right: it doesn't start, and names the file and the line. NOTES.md counts that as damage.
- It did: started with no warning, and showed U+FFFD as part of the approved wording.

### Known gaps, for the owner to decide
README.md or NOTES.md allows each of these. I saw each happen, and each could hurt a user.
1. **A late answer can end up current.** Take "14 jours", made from "14 days", when the source says
   "30 days". Hang up while `.stale.json` is damaged, as by a merge conflict, and then mend that
   file. `A` now marks "14 jours" current for "30 days". `unsaved.txt` says that an approval was
   dropped, but not that it was for another wording.
2. **A late answer replaces newer work, and the box doesn't show that work.** fr is approved for
   wording B, the source moves on to C, and an answer for the older A comes back. The box says "will
   be taken as outdated", with no "Mine" line. After a save, B's text is in no file, and putting B
   back doesn't make the cell current.
3. **A link's column and worklist are wrong after a save.** no.json links to nb.json. Remove a text
   from nb, and save. no still shows it as ✓ and `worklists/no.txt` lacks it, though no's users now
   see the source. `q` quits without a word, so that worklist stays wrong, against rule 7. A fill of
   nb reaches no.json in the same way, though the ticket says "no other language's file".
4. **A hangup accepts the deletion of `.stale.json`.** Delete it, with one typed text unsaved, and
   hang up. The new file has that one approval alone, there's no `unsaved.txt`, and the program says
   "Saved your changes." The other approvals were still in memory, and `s` would have asked.
5. **A reload drops unsaved approvals if a language's file is briefly away.** Press `A` on fr, move
   fr.json away, press `r`, put it back and press `r`. It says only "Reloaded.", and `u` can't help.

I also saw that a PO file that's cut off between two lines of its last `msgstr` gives a half
sentence that's taken as current. The file is still valid PO, and the box doesn't list that answer.

## 2027-01-06, second review, at 521bd55

### What I tried
I read the code, and ran the built program in tmux, where the first review hadn't looked:
- Signals and a closed terminal with keys still queued, and signals while another program held the
  lock or after a write was refused for its size. `kill %1` after Ctrl-Z.
- A parent chosen as a language's file arrives, renamed keys and files, and an inbox taken twice.
- The folder named by `.`, by `..` and through a link, one folder inside another, file names that
  aren't UTF-8, and a file's mode and owner after a save.
- Links as the source, as a parent, and in place of the worklists, the inbox and the outbox.
- Typing ahead, the mouse, a paste onto the grid, invisible characters, long keys, 130 languages, a
  box of 19,999 conflicts, and undo after 220 edits in a table of 20,000 messages.

### Bugs
**1. Closing the terminal loses all unsaved work if the editor is behind on its keys.** It ends as
the first review's bug 1 does, but here the terminal isn't frozen, and its output is being read.
- Input: en.json has 20,000 messages, where `kN` is `Message number N`. Twenty languages, aa to at,
  each have a text such as `aa text kN` for every key, approved for `Old Message number N`. On an
  80×24 terminal, press Right, Enter, `Z` and Enter, and wait until that's taken. Then do either:
  - Send Down and `a` 100 times in one burst, and half a second later close the terminal, or send
    SIGTERM.
  - Approve the next 160 rows, and wait for that. Hold `u` for 5 s, at 30 presses a second, and then
    send SIGTERM. Those 150 undos don't reach the typed text.
- Right: aa.json has "aa text k0Z", or else `unsaved.txt` does. That's rule 9 of NOTES.md, which
  also says that a signal saves.
- It did: ended about 5 s later, with aa's text and `.stale.json` unchanged, and no `unsaved.txt`.
  Standard error had only "stopped: the grace period after a signal ran out".
- It takes a backlog. Each `a` or `u` took 0.1 to 0.3 s here. A close did save after four approvals
  a second for 10 s, and after holding `u` for 1 s. In one try it also did after holding it for 5 s.

**2. A choice of "no parent" is lost if a language with a shorter name arrives.**
- Input: en.json is `{"k": "Software"}`, zh-TW.json is `{}`, and `.stale.json` is
  `{"source":"en","parents":{"zh-TW":"en"}}`. Press Right, `p`, Up and Enter, which chooses "no
  parent" for zh-TW. Add zh.json as `{"k": "软件"}` from outside, and press `s`.
- Right: zh-TW has no parent, and `k` is missing there, for its translator to do. NOTES.md has zh-TW
  fall back to zh only "until that's changed with `p`", and README.md says that a change that only
  one side made is kept.
- It did: said that it had saved, listed no conflict, and wrote `"parents": {}`. zh-TW falls back to
  zh and shows the Simplified text, and `h` hands out 0 messages for it. The same happens if zh.json
  arrives after the choice was saved. With a hangup in place of `s`, standard error says "Saved your
  changes.", while `unsaved.txt` has "The parent of zh-TW: none (it would be circular or has no
  file)".

**3. With CR LF in the source, the panel can hide the changed word.** This one is minor.
- Input: the source is `"Hi,\r\n\r\nThanks.\r\n\r\nNote:\r\n\r\nPay in 30 days"`, and fr was approved
  for the same with 14 in place of 30. Select that cell on an 80×24 terminal.
- Right: the panel shows `[-14-]{+30+}`, as SPEC.md asks, and as it does if the breaks are `\n`.
- It did: started a new row at each break, and ran out of room after "Note:". `v` shows the change.

### Known gaps, for the owner to decide
I saw each of these happen. Each follows from a documented rule or limit, or is close to one.
1. **`x` can delete a source message through a link.** en.json links to en-US.json. Press `x` on
   en-US, and save. The cell says that users see the text from en, but the message is now in neither
   file. After a second save its row is gone, and there's nothing to undo. Likewise, if pt.json
   links to pt-BR.json, `x` on pt-BR loses the text for both, and its worklist says that there's
   nothing to do. This is a worse form of the first review's gap 3.
2. **Taking an inbox again undoes a correction.** Take "Slaut" and save. Correct it to "Salut" in
   fr.json from outside, and press `r` and `i`. The box says "1 to take, 0 clashes", and lists
   nothing. `y` and `s` put "Slaut" back. Rule 6 for answers allows that.
3. **A rename hides that a text is outdated.** "14 jours" is approved for "14 days", and the source
   says "30 days". Rename the key in both files, or fr.json to fr-FR.json. `A` now makes it current,
   though `.stale.json` still has its approval under the old name.
4. **One worklist that's a link holds up the later ones.** Make `worklists/de.txt` a link, remove a
   current text from fr, and press `s`. It says "Can't save", and `q` offers to discard the changes.
   But fr.json has already lost the text, and `worklists/fr.txt` still says that there's nothing to
   do. A `worklists`, `inbox` or `outbox` that links out of the folder is refused too. README.md's
   list of the limits on links names none of these.
5. **Not every signal saves.** SIGUSR1, SIGUSR2 and SIGALRM each ended it with nothing saved.
   NOTES.md says just "a signal".
