// What a folder's files hold, with languages known by name, and how that maps to a Catalog.
import json { Json }
import ./catalog { Approval, Catalog, Language, Messages }
import ./fallbacks
import ./problems { Problem }

// All that the editor remembers. It has a file of its own, so that the product's files hold only
// messages.
pub data Record {
  source: Text,
  // This has only the parents that the user chose. Any other language follows its name.
  parents: Map<Text, Text?> = Map(),
  approvals: Map<Text, Map<Text, Approval>> = Map(),
}

pub Record is Json { is_saved = true }

// `messages` has an entry for each language's file.
pub data Contents { messages: Map<Text, Messages>, record: Record }

pub type File = language(Text) | record

// It's hidden so that a product that loads *.json doesn't take it for a language.
pub const record_name = ".stale.json"

pub fn File.name(self) -> Text {
  match self {
    :language(name) => "{name}.json"
    :record => record_name
  }
}

// Accepts tags such as fr, pt_BR and zh-Hant-TW, and not the names of other files, such as package.
pub fn is_language_name(name: Str) -> Bool {
  parts = name.replace("_", "-").split('-').map(part => copy part)
  2 <= parts[0].size <= 3
    and parts[0].bytes.all(byte => byte.is_letter())
    and parts.all(part => not part.is_empty() and part.bytes.all(is_letter_or_digit))
}

fn is_letter_or_digit(byte: u8) -> Bool { byte.is_letter() or byte.is_digit() }

// Returns the longest name that's a shorter form of this one, as fr is of fr-CA.
fn Contents.implied_parent(self, name: Str) -> Text? {
  claim if result is some(parent) { @messages.has(parent) and is_region_of(name, parent) }
  claim every other, _ in @messages {
    if is_region_of(name, other) { result is some(parent) and parent.size >= other.size }
  }

  @messages.keys().filter(other => is_region_of(name, other)).max_by(other => other.size)
}

fn is_region_of(name: Str, language: Str) -> Bool {
  name.starts_with(language) and name.get(language.size) is some('-' | '_')
}

// The source's name implies nothing, so en-US doesn't fall back to en if it's the source.
pub fn Contents.parent(self, name: Str) -> Text? {
  // A choice doesn't depend on which files there are.
  claim if @record.parents.get(name) is some(chosen) { result == chosen }

  if @record.parents.has(name) { return @record.parents[name] }
  if name == @record.source { none } else { @implied_parent(name) }
}

// Follows the parents from this language, and returns the circle that they lead into, if any.
fn Contents.circle_from(self, name: Str) -> List<Text>? {
  var chain: List<Text> = [name]
  loop {
    parent = try @parent(chain[chain.size - 1])
    if chain.find(parent) is some(start) { return chain[start..] + [parent] }
    chain.push(parent)
  }
}

// Whether the catalog and the files say the same. They have the same source and languages, and each
// language has its own file's messages, its own approvals and its own parent. A parent that was
// chosen is recorded.
pub spec fn Contents.agrees_with(self, in_memory: Catalog) -> Bool {
  in_memory.languages[catalog.source].name == @record.source
    and every name, _ in @messages {
      any language in in_memory.languages { language.name == name }
    }
    and every at, language in in_memory.languages {
      @has_cells_of(language)
        and in_memory.parent_name(at) == @parent(language.name)
        and (@record.parents.has(language.name) or not in_memory.has_chosen_parent(at))
    }
}

spec fn Contents.has_cells_of(self, language: Language) -> Bool {
  @messages.get(language.name) is some(messages)
    and identical(messages, language.messages)
    and if @record.approvals.get(language.name) is some(approvals) {
      identical(approvals, language.approvals)
    } else {
      language.approvals.is_empty()
    }
}

// The source comes first, and the rest are sorted, which puts a region after its language.
fn Contents.names(self) -> List<Text> {
  require @messages.has(@record.source)

  claim result.size > 0 and result[0] == @record.source
  claim every name in result { @messages.has(name) }
  claim every name, _ in @messages { result.has(name) }
  claim every i in 0..result.size {
    every j in 0..i { result[i] != result[j] }
  }

  others = @messages.keys().filter(name => name != @record.source)
  [@record.source] + others.sorted()
}

pub fn Contents.to_catalog(self) -> Catalog fails Problem {
  claim if succeeds { @agrees_with(result) }
  claim if succeeds {
    every at, language in result.languages {
      result.has_chosen_parent(at) == @record.parents.has(language.name)
    }
  }

  if not @messages.has(@record.source) {
    fail no_file(@record.source, "there's no {@record.source}.json for the source language")
  }

  names = @names()
  chosen = List.filled_by(names.size, at => Size(at)).filter(at => @record.parents.has(names[at]))
  var loaded = Catalog.new(names.map(name => @language(name)), Set.of(chosen))
  spec languages = loaded.languages
  prove languages.size == names.size
  prove every at, language in languages { language.name == names[at] and @has_cells_of(language) }
  prove every name, _ in @messages {
    any language in languages { language.name == name }
  }

  for language in 1..names.size {
    invariant identical(loaded.languages, languages)
    invariant every done in 1..language { loaded.parent_name(done) == @parent(names[done]) }
    invariant every left in language..names.size { loaded.fallbacks.parent(left) is none }

    name = names[language]
    parent_name = @parent(name) else continue
    parent = loaded.find(parent_name)
      else fail no_file(parent_name, "{name} falls back to {parent_name}, which has no file")

    loaded.set_parent(language, parent) catch e {
      match e {
        fallbacks.Circular(circle) => fail Problem {
          message: describe_circle(loaded.names(circle.chain)),
        }
        catalog.Refusal(_) => panic("only the source is refused any parent")
      }
    }
  }

  // The record can also name a parent for the source, or for a language whose file is away.
  for name, _ in @record.parents {
    if @circle_from(name) is some(circle) { fail Problem { message: describe_circle(circle) } }
  }

  if @parent(@record.source) is some(parent) {
    fail Problem { message: "{@record.source} is the source, so it can't fall back to {parent}" }
  }

  loaded
}

// A file whose name isn't a tag is ignored, so it may well be there.
fn no_file(name: Str, message: Str) -> Problem {
  if is_language_name(name) { return Problem { message } }
  Problem { message: "{name} isn't a language tag, such as en or pt-BR" }
}

// A message's own text and approval in one language, for claims.
pub spec data Cell { text: Text?, approval: Approval? }

pub spec fn Contents.cell(self, language: Str, key: Str) -> Cell {
  Cell {
    text: if @messages.has(language) { @messages[language].get(key) } else { none },
    approval: if @record.approvals.has(language) {
      @record.approvals[language].get(key)
    } else {
      none
    },
  }
}

pub spec fn cell_in(language: Language, key: Str) -> Cell {
  Cell { text: language.messages.get(key), approval: language.approvals.get(key) }
}

// A language that has no file has no messages.
pub fn Contents.language(self, name: Str) -> Language {
  claim result.name == name
  claim every key: Text { cell_in(result, key) == @cell(name, key) }
  claim if @messages.has(name) { @has_cells_of(result) }

  Language {
    name,
    messages: @messages.get(name) else Map(),
    approvals: @record.approvals.get(name) else Map(),
  }
}

// The source's keys in their order, which `==` ignores.
pub fn Contents.rows(self) -> List<Text> { @messages.get(@record.source)?.keys() else [] }

pub fn Contents.has_same_cells(self, other: Contents, name: Str) -> Bool {
  claim if result {
    every key: Text { @cell(name, key) == other.cell(name, key) }
  }

  @messages.get(name) == other.messages.get(name)
    and @record.approvals.get(name) == other.record.approvals.get(name)
}

// A language whose file has gone comes back only if there's something to keep in it.
pub fn Contents.set_cells(edit self, take language: Language) {
  spec given = old language

  claim every key: Text { @cell(given.name, key) == cell_in(given, key) }
  claim every other: Text, key: Text {
    other == given.name or @cell(other, key) == (old self).cell(other, key)
  }

  Language { name, messages, approvals } = take language
  if @messages.has(name) or not messages.is_empty() { @messages[name] = messages }
  if @record.approvals.has(name) or not approvals.is_empty() { @record.approvals[name] = approvals }
}

// Returns what the folder holds if these files aren't there.
pub fn Contents.without(take self, files: [File]) -> Contents {
  @messages.retain((name, _) => not files.has(:language(name)))
  if files.has(:record) { @record = Record { source: @record.source } }
  self
}

pub fn describe_circle(names: [Text]) -> Text {
  "the fallbacks go in a circle: {names.join(" → ")}"
}

// Returns what the files should hold for a catalog that was loaded from these contents. What's
// remembered about a language whose file is away, as on another branch, is kept.
pub fn Contents.updated(self, edited: Catalog) -> Contents {
  require edited.name(catalog.source) == @record.source

  // In particular, a language's file gets its own messages, and nothing that it inherits.
  claim result.agrees_with(edited)
  claim every name: Text {
    result.messages.has(name) or result.record.agrees_about(@record, name)
  }

  var saved = Contents {
    messages: Map.of(edited.languages, each => (each.name, each.messages)),
    record: @record,
  }

  spec messages = saved.messages
  for at, language in edited.languages {
    invariant identical(saved.messages, messages) and saved.record.source == @record.source
    invariant every done in 0..at { saved.has_cells_of(edited.languages[done]) }
    invariant every done in 0..at {
      edited.parent_name(done) == saved.parent(edited.languages[done].name)
    }

    invariant every done in 0..at {
      saved.record.parents.has(edited.languages[done].name) or not edited.has_chosen_parent(done)
    }

    invariant every name: Text {
      messages.has(name) or saved.record.agrees_about(@record, name)
    }

    if not language.approvals.is_empty() or saved.record.approvals.has(language.name) {
      saved.record.approvals[language.name] = language.approvals
    }

    saved.set_parent(language.name, edited.parent_name(at), edited.has_chosen_parent(at))
  }

  saved
}

// A parent is left out of the record if it wasn't chosen, and the language's name implies it.
fn Contents.set_parent(edit self, name: Str, parent: Text?, is_chosen: Bool) {
  claim @parent(name) == parent
  claim if is_chosen { @record.parents.has(name) }
  claim every other: Text {
    other == name
      or (@record.parents.get(other) == (old @record).parents.get(other)
        and @parent(other) == (old self).parent(other))
  }

  if not is_chosen { @record.parents.retain((other, _) => other != name) }
  if is_chosen or parent != @parent(name) { @record.parents[name] = parent }
}

// Puts back the parent in `on_disk` wherever this one would make a circle or has no file, and
// returns those languages. One change can make way for another, so they're tried until none is left
// that fits.
pub fn Contents.drop_unsound_parents(edit self, on_disk: Map<Text, Text?>) -> List<Text> {
  wanted = Map.of(on_disk.keys() + @record.parents.keys(), name => (name, @parent(name)))
  chosen = replace(edit @record.parents, on_disk)
  var left = wanted.filter((name, _) => chosen.get(name) != on_disk.get(name))

  loop {
    count = left.size
    left.retain((name, parent) => not @try_parent(name, parent, chosen.has(name)))
    if left.size == count { return left.keys() }
  }
}

fn Contents.try_parent(edit self, name: Str, parent: Text?, is_chosen: Bool) -> Bool {
  if parent is some(other) and not @messages.has(other) { return false }
  before = copy @record.parents
  @set_parent(name, parent, is_chosen)
  is_circular = @circle_from(name) is some(circle) and circle[0] == name
  if is_circular { @record.parents = before }
  not is_circular
}

spec fn Record.agrees_about(self, other: Record, name: Str) -> Bool {
  @parents.get(name) == other.parents.get(name)
    and identical(@approvals.get(name), other.approvals.get(name))
}
