# Stale Translation Table

A full-screen editor for a product's interface messages. It shows every language side by side,
remembers which source wording each translation was approved for, and shows what users will see
through fallbacks.

    stet build
    cp -r example tmp/shop
    tmp/main tmp/shop

Press Right twice to select an outdated cell, and the panel shows the words that changed:
`Add to [-basket-]{+cart+}`. Press `a` to approve it, and `s` to save. In a long message, the panel
skips the unchanged words that are far from a change, and `v` shows them all.

| Mark | The cell is | Users see |
|-|-|-|
| ✓ | current: it was approved for exactly today's source | its text |
| ! | outdated | its text |
| ✗ | missing, here and in every parent | the source |
| ↑ | inherited, or with ↑! inherited from an outdated one | a parent's text |

| Key | What it does |
|-|-|
| arrows, Page Up, Page Down, Home, End | move |
| `n`, `/`, `v` | go to the next message that needs work, search, view all of a long message |
| Enter | edit a translation and approve it, or reword the source |
| `a` | approve a translation as it is |
| `A` | approve all in this language that were never approved. Start with this in a new folder |
| `f` | fill this language's missing messages from others that have the same source |
| `x` | remove a translation, so that the cell falls back |
| `p` | choose this language's parent. A circular chain is refused |
| `h`, `i` | hand this language's work out to its translator, take the answers back |
| `u`, `r`, `s` | undo, reload, save |
| `?`, `q` | list the keys, quit |

## The folder
- `en.json`, `fr.json`, `fr-CA.json` and so on are each a flat JSON object of strings. The source is
  `en`, unless the first run has an option such as `--source de`. To add a language, add a file that
  holds `{}`. A region falls back to its language, as fr-CA does to fr, until you choose otherwise.
  A save keeps each of these files byte for byte, apart from the messages that changed.
- `.stale.json` has the approvals and the chosen parents. Commit it with the messages.
- `worklists/fr.txt` and so on say what each translator has to do. Each save rewrites them.
- `outbox/fr.po` is what `h` last handed out, and `inbox/fr.po` is where you put what comes back.
- `unsaved.txt` has whatever couldn't be saved when the terminal closed, including a text that was
  still in the edit box. Texts are quoted as in JSON. The editor only adds to this file, and
  mentions it on starting until you delete it.

The files may be edited while the editor is open. Saving and reloading merge those changes with
yours, and ask if both changed the same message. They also ask if .stale.json was deleted, or the
file of a language in which you've changed a text, and can put it back whole.

### Links
A language's file may be a symbolic link to another file in the folder, as no.json to nb.json. Its
texts can be approved, but not edited, filled or removed. These limits remain:
- A link that leads out of the folder, or to a file that has gone, stops the program from starting,
  saving or reloading.
- The two are separate languages, each with its own approvals. A saved change to nb reaches no's
  column at the next save or reload, as a change that was made elsewhere, and no's worklist at the
  next save.
- If a file becomes a link after you've changed a text in it, saving is refused until you undo that
  change or make it an ordinary file again.
- `.stale.json` can't be saved if it's a link.
- A hard link isn't noticed. A save gives the language that changed a file of its own.

## Filling from twins
Two messages are *twins* if their sources are exactly the same, including case, spaces and
punctuation. `f` gives each missing message (✗) in the selected language the text of a twin that's
current (✓) there, and makes it current too. It covers the rows that a search hides. The fill is
unsaved until you save, and one `u` undoes it all.

An empty text isn't a translation, and is ignored. `f` leaves these missing, and counts them:
- Messages whose twins show different texts in that column, even if one is outdated or inherited.
- Messages whose translated twins are all outdated or inherited. Approve one first, or press `f` on
  the parent language.

## Working with translators
`h` writes a gettext PO file for the selected language, from the table as it stands, and saves
nothing else. On the source's column it writes one for every other language. The file has each
message to review or translate, with its key as the `msgctxt`. An outdated one is marked fuzzy.

`i` reads the language's file in `inbox`, and never changes it. An *answer* is an entry that isn't
empty or fuzzy, so the translator has to clear that flag. It's *late* if its `msgid` isn't exactly
today's source. The first rule that fits decides each answer:

1. Its key isn't in the source: it's skipped.
2. The language has that text, approved for that wording: it's unchanged.
3. It's late, and the cell is current or inherits a text that isn't outdated: it's skipped.
4. It would change the language's own text to the one that the cell would inherit, or add or change
   a text in a linked file: it's skipped.
5. The language has a different text, approved for that wording: it's a *clash*.
6. Otherwise it's taken.

A box first counts the answers, and lists those that are late, skipped or clashes. `y` goes ahead.
If there are clashes, `m` goes ahead and keeps your texts, and `t` takes theirs too. Escape changes
nothing. The intake is unsaved until you save, and one `u` undoes it all.

A taken answer is approved for its `msgid`. So a late one is outdated and shows the words that have
changed since, and `A` leaves it alone. These limits remain:
- Nothing remembers what was handed out, so under rule 6 a late answer may replace newer work that's
  also outdated.
- Only `.stale.json` knows an answer's wording. If its approval is lost, as when a save is cut short
  before that file, the text may count as never approved, and `A` would then approve it for today's
  source. Take the file back again first.
- Plural entries aren't supported, and a file that has one is refused.

## What's proved
The table:
- A translation is current exactly when that text was approved for today's source wording. Any
  rewording outdates it, and putting the wording back makes it current again.
- Inherited text can't be approved or confirmed as a language's own. Editing, approving or removing
  a cell changes no other cell's own text or approval, and choosing a parent changes none.
- `A` approves each of the language's texts that isn't empty and was never approved. It renews no
  approval, and changes nothing else.
- No chain of fallbacks is circular. Any language but the source may have any parent that doesn't
  make a circle.
- The text that users are said to see is that of the nearest language in the chain that has one, or
  else the source's.
- The mark that's made for a cell is the one for its status, and the text beside it is made from the
  one that users see. Drawing them in the right row and column is only tested.
- The messages picked for a worklist are exactly those that are outdated, missing or inherited from
  an outdated one. If a language is told to wait for one, a language that it falls back to is asked
  to translate or review it. Writing them out is only tested.

Filling from twins, in the table:
- A fill changes only messages that were missing, and only in the selected language.
- A filled message is current, and has the text of one of its twins. That text isn't empty, and was
  the language's own, approved for the same wording.
- A missing message is filled exactly if it has such a twin, and no twin shows another translation.
- The counts that `f` reports, and its refusal of a link, are only tested.

Handing out and taking back, between the table and a PO file's entries:
- The entries that are handed out are for exactly the messages to review or translate, each with
  today's source. None of them is an answer, and an intake with no answers changes nothing.
- An intake changes only its own language. Each cell that it changes gets the text of an entry for
  that key that isn't empty or fuzzy, approved for that entry's wording.
- A current translation stays as it is, unless its answer is a clash and I chose theirs. Even then
  the cell is still current.
- An intake never gives an inherited cell the text that it showed. If it's told that the file is a
  link, it changes no text.
- The list that's made for the box has exactly the answers that are late, skipped or clashes.
- Reading and writing the PO files, the six rules, that the box shows that list, and which key
  chooses which side are only tested.

Loading and saving, between the table and the files' decoded contents:
- A table that loads has a column for each language's file, with that language's own messages,
  approvals and parent. Which folders are refused, and how a parent follows from the record and the
  languages' names, are only tested.
- What's gathered for a save has the same: each language's own messages, approvals and parent, and
  nothing that it inherits. What's remembered about a language whose file is away is kept.
- A save writes the merge of that with the files as it has just read them, and the record last. If
  it succeeds, it has skipped no file that differed or was to be put back.
- Apart from the code that writes the worklists and the outbox, nothing removes a file, or replaces
  one without checking it first. A save checks it against the bytes that it remembers for that file.
- That each language's text goes to its own file's name, that the worklists and the hand-outs stay
  in their folders, and that an ordinary save makes the worklists from what it saved, are only
  tested.

Merging, for every message of every language:
- In a file that's there, a text that I didn't change stays as it is, whatever I choose. No change
  to a text, mine or theirs, is lost unless it's listed as a conflict.
- A language whose file has gone is never cut down. The merge has none of its texts, or else all
  that were last known, with my changes.
- A file that has newly gone is listed as deleted exactly if it's the record, or a language in which
  I've changed a text. It's put back exactly if I keep mine. That the source's deletion is refused,
  and which approvals and parents are left when a deletion is accepted, are only tested.
- With no file deleted, the conflicts are exactly the texts, approvals and recorded parents that we
  both changed in different ways, apart from my approval of a text that they've replaced. A
  conflict's text and approval both go to the side that's chosen. Any other change that only one
  side made is kept.
- A save or a reload goes ahead only if each conflict is on the list that came with the user's
  answer. That the box shows that list is only tested.

When the terminal closes:
- The list of losses has, in whole, each text that I changed and that the saved contents lack. What
  that's given to compare, the text in the edit box, and writing `unsaved.txt` are only tested.

## What's only tested
Besides what's named above: reading and writing JSON, keeping a file's other bytes, the reasons for
refusing a file, links, which files count as languages, what's saved when the terminal closes,
carrying on after a failed save, knowing when there's something unsaved, undo, the word differences,
the rest of the screen, and the keys.

The tests compare generated sessions with a plain model, run two editors and a translator on one
folder, generate layouts, deletions and mishaps before a hangup, cut the power and fail the disk
during a save, save from two editors at once, send signals during the last save, and run the built
program on 20,000 messages in 21 languages. They also try each kind of answer on every state of a
cell and its parent, and send every character through a PO file and back.

Indexes and lookups that aren't proved are checked at run time, and if one fails, that key press is
undone. A program that ignores the editor's lock can still lose a write that it makes in the instant
between the check of a file and its replacement.
