# Stale Translation Table

A full-screen editor for a product's interface messages. It shows every language side by side,
remembers which source wording each translation was approved for, and shows what users will see
through fallbacks.

    stet build
    cp -r example tmp/shop
    tmp/main tmp/shop

Press Right twice to select an outdated cell, and the panel shows the words that changed:
`Add to [-basket-]{+cart+}`. Press `a` to approve it, and `s` to save. In a long message, the panel
skips the unchanged words that are far from a change, and `v` shows them all.

| Mark | The cell is | Users see |
|-|-|-|
| ✓ | current: it was approved for exactly today's source | its text |
| ! | outdated | its text |
| ✗ | missing, here and in every parent | the source |
| ↑ | inherited, or with ↑! inherited from an outdated one | a parent's text |

| Key | What it does |
|-|-|
| arrows, Page Up, Page Down, Home, End | move |
| `n`, `/`, `v` | go to the next message that needs work, search, view all of a long message |
| Enter | edit a translation and approve it, or reword the source |
| `a` | approve a translation as it is |
| `A` | approve all in this language that were never approved. Start with this in a new folder |
| `f` | fill this language's missing messages from others that have the same source |
| `x` | remove a translation, so that the cell falls back |
| `p` | choose this language's parent. A circular chain is refused |
| `h`, `i` | hand this language's work out to its translator, take the answers back |
| `u`, `r`, `s` | undo, reload, save |
| `?`, `q` | list the keys, quit |

## The folder
- `en.json`, `fr.json`, `fr-CA.json` and so on are each a flat JSON object of strings. The source is
  `en`, unless the first run has an option such as `--source de`. To add a language, add a file that
  holds `{}`. A region falls back to its language, as fr-CA does to fr, until you choose with `p`.
  What you choose stays whichever files arrive, even if it's no parent, or what the name implied. The
  folder doesn't load if a chosen parent's file has gone. A save keeps each of these files byte for
  byte, apart from the messages that changed.
- `.stale.json` has the approvals and the chosen parents. Commit it with the messages.
- `worklists/fr.txt` and so on say what each translator has to do. Each save rewrites them.
- `outbox/fr.po` is what `h` last handed out, and `inbox/fr.po` is where you put what comes back.
- `unsaved.txt` has whatever couldn't be saved when the terminal closed, including a text that was
  still in the edit box. Texts are quoted as in JSON. The editor only adds to this file, and
  mentions it on starting until you delete it.

The files may be edited while the editor is open. Saving and reloading merge those changes with
yours, and ask if both changed the same message. They also ask if .stale.json was deleted, or the
file of a language in which you've changed a text, and can put it back whole.

### Stopping
Closing the terminal, SIGHUP, SIGINT, SIGTERM and SIGQUIT each save your work before the program
ends, even if it's busy or the terminal has frozen. These limits remain:
- The key in hand is finished first, unless it's waiting for the disk. Keys behind it are dropped,
  along with any text that they would have typed.
- Any other signal that ends the program, such as SIGKILL or SIGUSR1, saves nothing.
- A frozen terminal gets 5 s after the save. The program then ends without putting the screen back
  or reporting there. So if `unsaved.txt` couldn't be written either, its lines aren't shown. If the
  terminal only freezes during the report, the program waits for it, or for another signal.
- If the terminal freezes just as Ctrl-Z suspends the program, or is frozen when it's resumed, the
  save waits until the terminal takes output again or is closed.

### Links
A language's file may be a symbolic link to another file in the folder, as no.json to nb.json. Its
texts can be approved, but not edited, filled or removed. A change to nb reaches no's column and
worklist when you save it, and the same goes for a source that's a link. `x` is refused in a language
if the source's file, or that of a language that it falls back to, is a link to its own. These limits
remain:
- A link that leads out of the folder, or to a file that has gone, stops the program from starting,
  saving or reloading.
- The two are separate languages, each with its own approvals. Undo stops at a save that changed a
  link's column. After a save that fails, that column may be behind until the next save or reload.
- If a file becomes a link after you've changed a text in it, saving is refused until you undo that
  change or make it an ordinary file again. So it is if the source becomes a link to a file from
  which you've removed a text. For a parent, only the links and parents at the time of `x` count.
- `.stale.json` can't be saved if it's a link.
- A hard link isn't noticed. A save gives the language that changed a file of its own.

## Filling from twins
Two messages are *twins* if their sources are exactly the same, including case, spaces and
punctuation. `f` gives each missing message (✗) in the selected language the text of a twin that's
current (✓) there, and makes it current too. It covers the rows that a search hides. The fill is
unsaved until you save, and one `u` undoes it all.

An empty text isn't a translation, and is ignored. `f` leaves these missing, and counts them:
- Messages whose twins show different texts in that column, even if one is outdated or inherited.
- Messages whose translated twins are all outdated or inherited. Approve one first, or press `f` on
  the parent language.

## Working with translators
`h` writes a gettext PO file for the selected language, from the table as it stands, and saves
nothing else. On the source's column it writes one for every other language. The file has each
message to review or translate, with its key as the `msgctxt`. An outdated one is marked fuzzy.

`i` reads the language's file in `inbox`, and never changes it. An *answer* is an entry that isn't
empty or fuzzy, so the translator has to clear that flag. It's *late* if its `msgid` isn't exactly
today's source. The first rule that fits decides each answer:

1. Its key isn't in the source: it's skipped.
2. The language has that text, approved for that wording: it's unchanged.
3. It's late, and the cell is current or inherits a text that isn't outdated: it's skipped.
4. It would change the language's own text to the one that the cell would inherit, or add or change
   a text in a linked file: it's skipped.
5. The language has a different text of its own, and either the answer is late, or the cell's
   approval is for the answer's wording, even if its text has been changed since: it's a *clash*.
6. Otherwise it's taken.

A box first counts the answers, and lists those that are late, skipped or clashes. `y` goes ahead.
If there are clashes, it shows both texts of each, `m` goes ahead and keeps yours, and `t` takes
theirs too. Escape changes nothing. The intake is unsaved until you save, and one `u` undoes it all.

A taken answer is approved for its `msgid`. So a late one is outdated and shows the words that have
changed since, and `A` leaves it alone. These limits remain:
- Nothing remembers what was handed out. So under rule 6, an answer that isn't late replaces a text
  that was changed outside meanwhile, if the cell has no approval for today's wording.
- Only `.stale.json` knows an answer's wording. If its approval is lost, as when a save is cut short
  before that file, the text may count as never approved, and `A` would then approve it for today's
  source. Take the file back again first.
- Plural entries aren't supported, and a file that has one is refused.

## What's proved
The proofs are about the *table*, which is the texts, approvals and parents that the editor holds in
memory, and about how it's loaded, merged and saved. Reading and writing the JSON and PO formats is
only tested.

The table:
- A translation is current exactly when that text was approved for today's source wording. Any
  rewording outdates it, and putting the wording back makes it current again.
- Inherited text can't be approved or confirmed as a language's own. Editing, approving or removing
  a cell changes no other cell's own text or approval, and choosing a parent changes none.
- `A` approves each of the language's texts that isn't empty and has no approval. It renews no
  approval, and changes nothing else. It can't tell a lost approval from one that was never given.
- No chain of fallbacks is circular. Any language but the source may have any parent that doesn't
  make a circle.
- The text that users are said to see is that of the nearest language in the chain that has one, or
  else the source's.
- Each cell gets the right mark, beside the text that users see. Fitting that text on one line, and
  drawing it in the right row and column, are only tested.
- The messages picked for a worklist are exactly those that are outdated, missing or inherited from
  an outdated one. If a message is listed as waiting, a language that this one falls back to is
  asked to translate or review it. Writing the worklists is only tested.

Filling from twins:
- A fill changes only messages that were missing, and only in the selected language's column. That
  saving it changes no other language's file is only tested, and a link to the filled file does get
  the new texts.
- A filled message is current, and has the text of one of its twins. That text isn't empty, and was
  the language's own, approved for the same wording.
- A missing message is filled exactly if it has such a twin, and no twin shows another translation.
- The counts that `f` reports, and its refusal of a link, are only tested.

Handing out and taking back:
- The entries that are handed out are for exactly the messages to review or translate, each with
  today's source. Taking them back untouched changes nothing.
- Taking answers changes only that language. Each cell that changes gets the answer for its key,
  approved for the wording that the answer was made from.
- A current translation stays as it is, unless its answer is a clash and you chose theirs. Even then
  the cell is still current.
- Apart from such a clash, a text is only replaced by an answer for today's wording, and never if
  the cell's approval was already for that wording.
- An inherited cell is never given the text that it already showed. No text changes in a file that
  was found to be a link.
- The answers picked for the box are exactly those that are late, skipped or clashes.
- The six rules are only tested, and so is whether an answer is taken, skipped or a clash. So are
  drawing the box, and which key chooses which side.

Loading and saving:
- A table that loads has a column for each language's file, with that language's own messages,
  approvals and parent. Which folders are refused, and how a parent that wasn't chosen follows from
  the languages' names, are only tested.
- A parent that the table has as chosen is recorded by a save, and a recorded one is loaded whichever
  other files there are. That `p` makes that choice, and that undo takes it back, are only tested.
- A save takes each language's own messages, approvals and parent from the table, and nothing that
  it inherits. What's remembered about a language whose file is away is kept.
- A save that you ask for reads the files again, merges your changes in, and writes `.stale.json`
  last. If it succeeds, it has skipped no file that needed writing.
- Apart from the code that writes the worklists and the outbox, nothing removes a file, and nothing
  replaces one unchecked. A save checks that the file still has the bytes that it remembers.
- That each language's texts go to the right file, that the worklists and the hand-outs stay in
  their folders, and that `s` makes the worklists from what it saved, are only tested.

Merging your changes with someone else's:
- A change is a difference from the editor's copy of the files as it last read or saved them. All
  the rules below rely on that copy. Keeping it up to date, and bringing the other side's changes
  into the table, are only tested.
- In a file that's there, a text that you didn't change stays as it is, whatever you choose. No
  change to a text, yours or theirs, is lost unless it's listed as a conflict.
- A language's file that was deleted never comes back with only some of its texts. It gets all that
  were last known, with your changes, or none.
- You're asked about a deleted file exactly if it's `.stale.json`, or a language in which you've
  changed a text. It's put back exactly if you keep yours. That the source's deletion is refused,
  and which approvals and parents are left when you accept a deletion, are only tested.
- With no file deleted, the conflicts are exactly the texts, approvals and chosen parents that both
  sides changed in different ways, and the texts that you replaced or removed and they approved. It's
  no conflict if you only approved a text that they replaced, and theirs then keeps any approval that
  it has. The side that you choose gives both the text and its approval. Any other change that only
  one side made is kept.
- A save or a reload that you ask for goes ahead only if your answer covered every conflict. That
  the box shows them all is only tested.

When the terminal closes or one of the four signals stops the program:
- Comparing the table with what was saved finds every text of yours that was left out, in full.
- The rest is only tested: that this last save runs at all, what it writes, that the right things
  are compared, and that those texts and the one in the edit box reach `unsaved.txt`.

## What's only tested
Besides what's named above: keeping a file's other bytes, the reasons for refusing a file, links,
which files count as languages, carrying on after a failed save, knowing when there's something
unsaved, undo, the word differences, the rest of the screen, and the keys.

The tests compare generated sessions with a plain model, run two editors and a translator on one
folder, generate layouts, deletions and mishaps before a hangup, cut the power and fail the disk
during a save, save from two editors at once, send signals during the last save, and run the built
program on 20,000 messages in 21 languages. They stop it in each way while it's busy, and while its
terminal is frozen. They also try each kind of answer on every state of a cell and its parent, and
send every character through a PO file and back.

Indexes and lookups that aren't proved are checked at run time, and if one fails, that key press is
undone. A program that ignores the editor's lock can still lose a write that it makes in the instant
between the check of a file and its replacement.
