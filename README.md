# Stale Translation Table

When a product's English wording changes, it's easy to lose track of which translations need another
look. This full-screen editor shows every language side by side, remembers which source wording each
translation was approved for, and shows what users will see through fallbacks.

## An example
Build the program, and open a copy of the sample folder:

```sh
stet build
cp -r example tmp/shop
tmp/main tmp/shop
```

1. Press Right twice to select an outdated French cell. The panel shows the words that changed in
   the source: `Add to [-basket-]{+cart+}`.
2. Press `h` to hand the French work out. The editor says `Wrote outbox/fr.po (3 messages).`
3. The translator edits that file and sends it back. To play that part, run this in another terminal,
   from the same folder. It clears the fuzzy flags, corrects one text and translates another.

```sh
mkdir tmp/shop/inbox
sed -e '/^#, fuzzy/d' -e 's/article sous 14/article non utilisé sous 30/' \
  -e '/^msgid "Track/,$s/msgstr ""/msgstr "Suivre votre commande"/' \
  tmp/shop/outbox/fr.po > tmp/shop/inbox/fr.po
```

4. Press `i`. A box says `3 to take, 0 clashes, 0 unchanged, 0 skipped`. Press `y` to take the
   answers, and every French cell is current.
5. Press `s` to save, and `q` to quit. `tmp/shop/fr.json` now has the new texts.

## Using it
| Mark | The cell is | Users see |
|-|-|-|
| ✓ | current: it was approved for exactly today's source | its text |
| ! | outdated | its text |
| ✗ | missing, here and in every parent | the source |
| ↑ | inherited, or with ↑! inherited from an outdated one | a parent's text |

| Key | What it does |
|-|-|
| arrows, Page Up, Page Down, Home, End | move |
| `n`, `/`, `v` | go to the next message that needs work, search, view all of a long message |
| Enter | edit a translation and approve it, or reword the source |
| `a` | approve a translation as it is |
| `A` | approve all in this language that were never approved. Start with this in a new folder |
| `f` | fill this language's missing messages from their *twins*, which have the same source |
| `x` | remove a translation, so that the cell falls back |
| `p` | choose this language's parent. Until you do, a region such as fr-CA falls back to fr |
| `h`, `i` | hand this language's work out, take the answers back |
| `u`, `r`, `s` | undo, reload, save |
| `?`, `q` | list the keys, quit |

The folder has these files:
- `en.json`, `fr-CA.json` and so on are each a flat JSON object of strings. The source is `en`,
  unless the first run has an option such as `--source de`. To add a language, add a file that holds
  `{}`. A file may be a symbolic link to another in the folder.
- `.stale.json` has the approvals and the chosen parents. Commit it with the messages.
- `worklists/fr.txt` and so on say what each translator has to do. Each save rewrites them.
- `outbox/fr.po` is what `h` last handed out, and `inbox/fr.po` is where you put what comes back.
- `unsaved.txt` has whatever couldn't be saved when the terminal closed or a signal came. The editor
  only adds to it, and mentions it on starting until you delete it.

The files may be edited while the editor is open. Saving and reloading merge those changes with
yours, and ask if they conflict. Closing the terminal saves your work, as do SIGHUP, SIGINT, SIGTERM
and SIGQUIT. [NOTES.md](NOTES.md) has the finer rules.

### A translator's answers
An *answer* is an entry that isn't empty or fuzzy, so the translator has to clear that flag. It's
*late* if its `msgid` isn't exactly today's source. The first rule that fits decides each answer:

1. Its key isn't in the source: it's skipped.
2. The language has that text, approved for that wording: it's unchanged.
3. It's late, and the cell is current or inherits a text that isn't outdated: it's skipped.
4. It would change the language's own text to the one that the cell would inherit, or add or change
   a text in a linked file: it's skipped.
5. The language has a different text of its own, and either the answer is late, or the cell's
   approval is for the answer's wording, even if its text has been changed since: it's a *clash*.
6. Otherwise it's taken. A late one is then outdated, since it's approved for its `msgid`.

If there are clashes, the box shows both texts of each. `m` keeps yours, and `t` takes theirs.

## What's proved
The proofs are about the *table*, which is the texts, approvals and parents that the editor holds in
memory, and about how it's loaded, merged and saved.

The table:
- A translation is current exactly when that text was approved for today's source wording. Any
  rewording outdates it, and putting the wording back makes it current again.
- Inherited text can't be approved or confirmed as a language's own. Editing, approving or removing
  a cell changes no other cell's own text or approval, and choosing a parent changes none.
- `A` approves each of the language's texts that isn't empty and has no approval, and changes nothing
  else.
- No chain of fallbacks is circular. Any language but the source may have any parent that doesn't
  make a circle.
- Each cell gets the right mark, and the text of the nearest language in its chain that has one, or
  else the source's.
- The messages picked for a worklist are exactly those that are outdated, missing or inherited from
  an outdated one. If one is listed as waiting, a language that this one falls back to is asked for it.
- A fill changes only that language's missing messages. One is filled exactly if a twin has a current
  text that isn't empty, and no twin shows another translation. It gets that text, and is current.

Translators:
- The entries picked for a hand-out are exactly the messages to review or translate, each with
  today's source. Taking them back untouched changes nothing.
- Taking answers changes only that language. Each cell that changes gets the answer for its key,
  approved for the wording that the answer was made from.
- A current translation stays current. Unless it's a clash and you chose theirs, a text is only
  replaced by an answer for today's wording, and never if the cell's approval was for that wording.
- No answer gives an inherited cell the text that it already showed, or changes a text in a file that
  was found to be a link.
- The answers picked for the box are exactly those that are late, skipped or clashes.

Loading and saving:
- A table that loads has a column for each language that was read, with its own messages, approvals
  and parent. A recorded parent is loaded whichever other files there are.
- A save takes each language's own messages, approvals and chosen parent from the table, and nothing
  that it inherits. What's remembered about a language whose file is away is kept.
- A save that you ask for reads the files again, merges your changes in, and writes `.stale.json`
  last. If it succeeds, it has skipped no file that needed writing.
- Apart from the code that writes the worklists and the outbox, nothing removes a file, or replaces
  one without checking that it still has the bytes that the editor remembers.
- After the last save, comparing the table with what was saved finds every text of yours that was
  left out.

Merging, where a *change* is a difference from the editor's copy of the files:
- In a file that's there, a text that you didn't change stays as it is, whatever you choose. No
  change to a text, yours or theirs, is lost unless it's listed as a conflict.
- With no file deleted, the conflicts are exactly the texts, approvals and chosen parents that both
  sides changed in different ways, and the texts that you replaced or removed and they approved, but
  not those that you only approved and they replaced. The side that you choose gives both the text and
  its approval.
- A newly deleted file is a conflict exactly if it's `.stale.json`, or a language in which you've
  changed a text. It's put back exactly if you keep yours, and a language never comes back with only
  some of its texts.
- A save or a reload that you ask for goes ahead only if your answer covered every conflict.

## What's only tested
- **The screen and the keys:** drawing the cells and the boxes, the word differences, which key does
  what, the counts that `f` reports, undo, and knowing when there's something unsaved.
- **The formats:** reading and writing JSON, PO files and worklists, and keeping a file's other bytes.
- **Loading:** which files are languages, which folders are refused and why, and which parent a name
  implies.
- **Answers:** the six rules, and so whether an answer is taken, skipped or a clash.
- **Saving:** that everything goes to the right file, that `s` makes the worklists from what it saved,
  and carrying on after a failed save.
- **Merging:** keeping the editor's copy of the files up to date, bringing their changes into the
  table, refusing the source's deletion, and which approvals and parents outlast a deletion.
- **Links:** finding them, and the refusals and rereading that follow.
- **The last save:** that it runs, what it writes and compares, and what reaches `unsaved.txt`.

The tests compare generated sessions with a plain model, run two editors at once, cut the power and
fail the disk during saves, and run the built program on 20,000 messages in 21 languages. Run them
with `stet test --scripts`, and the proofs with `stet prove`. Indexes and lookups that aren't proved
are checked at run time, and if one fails, that key press is undone.

## Limits
Approvals and answers:
- `A` can't tell a lost approval from one that was never given. A renamed key or file loses its
  approvals, so `A` can then make an outdated text current.
- A late answer's approval is lost if a save is cut short before `.stale.json`. Take the file back
  again before you press `A`.
- Nothing remembers what was handed out. So an answer that isn't late replaces a text that was
  changed outside meanwhile, if the cell has no approval for today's wording.
- A PO file that's cut between two lines of its last `msgstr` is taken as it stands.
- A PO file that has a plural entry is refused.

Files and the screen:
- Half of a surrogate pair in `.stale.json` isn't refused.
- A program that ignores the editor's lock can lose a write that it makes in the instant between the
  check of a file and its replacement.
- CR LF in a source can push the changed word out of a small panel, though `v` shows it.

Stopping:
- The last save accepts the deletion of `.stale.json` without a word.
- The key in hand is finished first, unless it's waiting for the disk. Keys behind it are dropped,
  along with any text that they would have typed.
- Any other signal that ends the program, such as SIGKILL or SIGUSR1, saves nothing.
- A frozen terminal gets 5 s after the save. The program then ends without putting the screen back
  or reporting there, even if `unsaved.txt` couldn't be written. If the terminal only freezes during
  the report, the program waits for it, or for another signal.
- If the terminal freezes just as Ctrl-Z suspends the program, or is frozen when it's resumed, the
  save waits until the terminal takes output again or is closed.

Links:
- A language's link that leads out of the folder, or to nothing, stops the program from starting,
  saving or reloading.
- A worklist that links out of `worklists/`, or to nothing, fails a save after the texts are written,
  and the later worklists stay old.
- `.stale.json` can't be saved if it's a link.
- A link and its target are separate languages, each with its own approvals. Undo stops at a save
  that changed the link's column. After a save that fails, that column may be behind until the next
  save or reload.
- If a file becomes a link after you've changed a text in it, saving is refused until you undo that
  change or make it an ordinary file again. So it is if the source becomes a link to a file from
  which you've removed a text. For a parent, only the links and parents at the time of `x` count.
- A hard link isn't noticed. A save gives the language that changed a file of its own.
