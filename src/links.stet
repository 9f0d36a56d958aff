// The rules for a language's file that's a symbolic link. Writing a link would change the file that
// it leads to, which may be another language's, and writing that file changes the link's texts too.
import file_details
import io
import ./catalog { Catalog, Language, Messages, source }
import ./contents { Contents }
import ./problems { Problem }
import ./storage { Reading }

pub fn is_link(folder: Path, name: Str) -> Bool fails io.Error {
  file_details.metadata("{folder}/{name}.json", follow: false)?.kind is some(:link)
}

// Whether one language's file leads to another's, through however many links.
fn links_to(folder: Path, link: Str, target: Str) -> Bool fails io.Error {
  is_link(folder, link)
    and file_details.resolve_inside_text(folder, "{link}.json", :follow) == "{target}.json"
}

// Says why not, if a change to the language's texts couldn't be saved. The user can go on typing
// while the disk is away, and a save then says what's wrong.
pub fn refusal_to_change(folder: Path, catalog: Catalog, language: Size) -> Text? {
  name = catalog.name(language)
  is_linked = is_link(folder, name) catch _ { false }
  if is_linked { "{name}.json is a link, so its texts can't be changed here." } else { none }
}

// A text would also go from each link to this file, so the cell mustn't fall back on one.
pub fn refusal_to_remove(folder: Path, catalog: Catalog, language: Size) -> Text? {
  if refusal_to_change(folder, catalog, language) is some(refusal) { return refusal }

  name = catalog.name(language)
  fallbacks = catalog.names([source] + catalog.fallbacks.chains[language][1..])
  link = try fallbacks.first_where(other => links_to(folder, other, name) catch _ { false })
  "{link}.json is a link to {name}.json, so the text would be removed there too."
}

// A file can become a link, or the source a link to it, after I've changed its texts. So a save
// looks again, and fails if it finds either.
pub fn check_save(folder: Path, on_disk: Contents, wanted: Contents) fails Problem | io.Error {
  for name, messages in wanted.messages {
    if on_disk.messages.get(name) != messages and is_link(folder, name) {
      fail Problem { message: "{name}.json is now a link, so undo your changes to its texts" }
    }

    if would_cut_source(folder, on_disk, name, messages) {
      link = "{wanted.record.source}.json"
      fail Problem { message: "{link} is now a link to {name}.json, so undo your removals there" }
    }
  }
}

// The last save can't refuse. So this takes back my removals from a language if they'd be the
// source's too, and returns whether it did.
pub fn spare_source(folder: Path, on_disk: Contents, edit wanted: Contents, name: Str) -> Bool
    fails io.Error {
  if not would_cut_source(folder, on_disk, name, wanted.messages[name]) { return false }
  wanted.set_cells(without_removals(wanted.language(name), on_disk.language(name)))
  true
}

// Whether writing these messages to a language's file would remove one from the source.
fn would_cut_source(folder: Path, on_disk: Contents, name: Str, messages: Messages) -> Bool
    fails io.Error {
  on_disk.messages.get(name) is some(present)
    and present.any((key, _) => not messages.has(key))
    and links_to(folder, on_disk.record.source, name)
}

fn without_removals(take merged: Language, on_disk: Language) -> Language {
  for key, text in on_disk.messages {
    if merged.messages.has(key) { continue }
    merged.messages[key] = text
    if on_disk.approvals.get(key) is some(approval) { merged.approvals[key] = approval }
  }

  merged
}

// A write also changes each link to its file. This reads them all again, and returns whether any
// had changed.
pub fn reread(folder: Path, edit written: Reading) -> Bool fails Problem | io.Error {
  written.reread(folder, name => is_link(folder, name))
}
