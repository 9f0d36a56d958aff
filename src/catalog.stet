// Every language's messages, and what state each of them is in. This module knows nothing about
// files or the screen.
import json { Json }
import ./fallbacks { Fallbacks }

// The position of the language that the others are translated from.
pub const source = 0

pub type Messages = Map<Text, Text>

// Says that `text` was a good translation of the wording in `source`. It includes the text so that
// it can't vouch for one that was put in the file afterward.
pub data Approval is Json { source: Text, text: Text }

// `messages` has only the language's own text, and is what its file holds.
pub data Language { name: Text, messages: Messages, approvals: Map<Text, Approval> = Map() }

pub type Catalog {
  pub readonly languages: List<Language>,
  pub readonly fallbacks: Fallbacks,
  // The languages whose parent in `fallbacks`, or lack of one, the user chose.
  pub readonly chosen: Set<Size>,
}
  claim @languages.size > 0 and @fallbacks.chains.size == @languages.size
  claim @fallbacks.parent(source) is none
  claim have_distinct_names(@languages)

// Two languages with one name would be saved to one file.
pub spec fn have_distinct_names(languages: [Language]) -> Bool {
  every i in 0..languages.size {
    every j in 0..i { languages[i].name != languages[j].name }
  }
}

// A cell is `inherited` from the language at that position. It's `missing` if no language in its
// chain has the message, and users then see the source wording.
pub type Status = current | outdated | missing | inherited(from: Size)

pub table Refusal   | message: Str {
  is_source         | "That's the source language."
  no_own_text       | "This language has no text of its own here."
  same_as_inherited | "That's the inherited text, which is never saved as a language's own."
}

// The first language is the source. None of them has a parent yet.
pub fn Catalog.new(take languages: List<Language>, take chosen: Set<Size> = Set()) -> Catalog {
  require languages.size > 0
  proved require have_distinct_names(languages)

  claim identical(result.languages, old languages) and identical(result.chosen, old chosen)
  claim every language in 0..result.languages.size { result.fallbacks.parent(language) is none }

  Catalog { fallbacks: Fallbacks.new(languages.size), languages, chosen }
}

pub fn Catalog.find(self, name: Str) -> Size? { @languages.find_where(each => each.name == name) }

pub fn Catalog.names(self, languages: [Size]) -> List<Text> {
  languages.map(language => @languages[language].name)
}

// The source decides which messages there are.
pub fn Catalog.has(self, key: Str) -> Bool { @languages[source].messages.has(key) }

pub fn Catalog.keys(self) -> List<Text> { @languages[source].messages.keys() }

pub fn Catalog.name(self, language: Size) -> Str { @languages[language].name }

pub fn Catalog.parent_name(self, language: Size) -> Text? {
  require language < @languages.size

  @fallbacks.parent(language).map(parent => copy @languages[parent].name)
}

pub fn Catalog.has_chosen_parent(self, language: Size) -> Bool { @chosen.has(language) }

pub fn Catalog.wording(self, key: Str) -> Str {
  require @has(key)

  @languages[source].messages[key]
}

pub fn Catalog.own_text(self, language: Size, key: Str) -> Str? {
  require language < @languages.size

  @languages[language].messages.get(key)
}

pub fn Catalog.approval(self, language: Size, key: Str) -> read Approval? {
  require language < @languages.size

  @languages[language].approvals.get(key)
}

// Returns the nearest of the language's ancestors that has its own text for this key.
pub fn Catalog.donor(self, language: Size, key: Str) -> Size? {
  require language < @languages.size

  ancestors = @fallbacks.chains[language][1..]
  step = try ancestors.find_where(ancestor => @languages[ancestor].messages.has(key))
  ancestors[step]
}

// The source's own cells are always current.
pub fn Catalog.status(self, language: Size, key: Str) -> Status {
  require language < @languages.size, @has(key)

  spec own = @languages[language]
  spec chain = @fallbacks.chains[language]

  // A translation is current exactly when this text was approved for today's source.
  claim if language != source {
    (result is :current)
      == (own.approvals.get(key) is some(approval)
        and @languages[source].messages.get(key) == approval.source
        and own.messages.get(key) == approval.text)
  }

  claim (result is :current | :outdated) == own.messages.has(key)
  claim (result is :missing) == every each in chain { not @languages[each].messages.has(key) }
  claim if result is :inherited(from) {
    from != language and chain.first_where(each => @languages[each].messages.has(key)) == from
  }

  if language == source { return :current }
  text = @own_text(language, key) else {
    return if @donor(language, key) is some(from) { :inherited(from) } else { :missing }
  }

  approval = @approval(language, key) else return :outdated
  if approval.source == @wording(key) and approval.text == text { :current } else { :outdated }
}

// Whether a cell passes on a parent's translation that's outdated.
pub fn Catalog.inherits_outdated(self, language: Size, key: Str) -> Bool {
  @status(language, key) is :inherited(from) and @status(from, key) is :outdated
}

// Returns what the users of a language see.
pub fn Catalog.shown(self, language: Size, key: Str) -> Str {
  require language < @languages.size, @has(key)

  spec chain = @fallbacks.chains[language]

  // It's the text of the first language in the chain that has one, or else the source's.
  claim every step, each in chain {
    if @languages[each].messages.has(key)
        and every nearer in 0..step { not @languages[chain[nearer]].messages.has(key) } {
      result == @languages[each].messages[key]
    }
  }

  claim if every each in chain { not @languages[each].messages.has(key) } {
    result == @languages[source].messages[key]
  }

  @own_text(language, key) else @languages[@donor(language, key) else source].messages[key]
}

// This is for loading, and doesn't count as the user's choice.
pub fn Catalog.set_parent(edit self, language: Size, parent: Size?) {
  require language < @languages.size
  require if parent is some(other) { other < @languages.size }

  // No text moves when a fallback changes.
  claim identical(@languages, old @languages)
  claim if fails { identical(self, old self) }
  claim if succeeds { @fallbacks.parent(language) == parent }
  claim every other in 0..@languages.size {
    other == language or @fallbacks.parent(other) == (old @fallbacks).parent(other)
  }

  claim fails
    == (language == source
      or (parent is some(other) and (old @fallbacks).chains[other].has(language)))

  if language == source { fail Refusal.is_source }
  @fallbacks.set_parent(language, parent)
}

// Unlike a parent that a name implies, this one stays whichever files arrive.
pub fn Catalog.choose_parent(edit self, language: Size, parent: Size?) {
  require language < @languages.size
  require if parent is some(other) { other < @languages.size }

  claim identical(@languages, old @languages)
  claim if fails { identical(self, old self) }
  claim if succeeds {
    @fallbacks.parent(language) == parent and @has_chosen_parent(language)
  }

  claim fails
    == (language == source
      or (parent is some(other) and (old @fallbacks).chains[other].has(language)))

  @set_parent(language, parent)
  @chosen.add(language)
}

// Changes the source wording. No approval is touched, which is why changing it back undoes all of
// the effect.
pub fn Catalog.reword(edit self, key: Str, text: Str) {
  require @has(key)

  claim @own_text(source, key) == text
  claim only_cell_differs(old self, self, source, key)
  claim identical(@languages[source].approvals, (old @languages)[source].approvals)

  @languages[source].messages[key] = text
}

// Gives a language its own text, made from today's source.
pub fn Catalog.translate(edit self, language: Size, key: Str, text: Str) {
  require language < @languages.size, @has(key)

  claim fails == (language == source or (old self).would_copy(language, key, text))
  claim if fails { identical(self, old self) }
  claim if succeeds {
    @own_text(language, key) == text and @status(language, key) is :current
  }

  claim only_cell_differs(old self, self, language, key)

  // Confirming what an inherited cell shows never makes it the language's own.
  claim if (old self).status(language, key) is :inherited(_)
      and text == (old self).shown(language, key) {
    fails
  }

  @set_translation(language, key, Approval { source: @wording(key), text })
}

// Gives a language its own text, approved for a wording that needn't be today's.
pub fn Catalog.set_translation(edit self, language: Size, key: Str, approval: Approval) {
  require language < @languages.size, @has(key)

  claim fails == (language == source or (old self).would_copy(language, key, approval.text))
  claim if fails { identical(self, old self) }
  claim if succeeds {
    @own_text(language, key) == approval.text and @approval(language, key) == approval
  }

  claim only_cell_differs(old self, self, language, key)

  if language == source { fail Refusal.is_source }
  if @would_copy(language, key, approval.text) { fail Refusal.same_as_inherited }

  @languages[language].messages[key] = approval.text
  @languages[language].approvals[key] = approval
}

// Text that the language already has isn't a copy, even if its parent says the same.
pub fn Catalog.would_copy(self, language: Size, key: Str, text: Str) -> Bool {
  require language < @languages.size

  @own_text(language, key) != text
    and @donor(language, key) is some(from)
    and @own_text(from, key) == text
}

// Records that a translation is right for today's source as it is.
pub fn Catalog.approve(edit self, language: Size, key: Str) {
  require language < @languages.size, @has(key)

  claim fails == (language == source or (old self).own_text(language, key) is none)
  claim if fails { identical(self, old self) }
  claim if succeeds { @status(language, key) is :current }
  claim only_cell_differs(old self, self, language, key)
  claim @own_text(language, key) == (old self).own_text(language, key)

  text = copy (@own_text(language, key) else fail Refusal.no_own_text)
  @translate(language, key, text)
}

// Removes a language's own text, so that the cell falls back.
pub fn Catalog.remove(edit self, language: Size, key: Str) {
  require language < @languages.size

  claim fails == (language == source or (old self).own_text(language, key) is none)
  claim if fails { identical(self, old self) }
  claim if succeeds { @own_text(language, key) is none }
  claim only_cell_differs(old self, self, language, key)

  if language == source { fail Refusal.is_source }
  if @own_text(language, key) is none { fail Refusal.no_own_text }

  // Unlike `swap_remove`, this keeps the order of the file.
  @languages[language].messages.retain((other, _) => other != key)
  @languages[language].approvals.retain((other, _) => other != key)
}

// In particular, the languages that inherit the cell get no text of their own.
spec fn only_cell_differs(before: Catalog, after: Catalog, language: Size, key: Str) -> Bool {
  only_language_differs(before, after, language)
    and only_key_differs(before.languages[language], after.languages[language], key)
}

pub spec fn only_language_differs(before: Catalog, after: Catalog, language: Size) -> Bool {
  identical(after.fallbacks, before.fallbacks)
    and identical(after.chosen, before.chosen)
    and after.languages.size == before.languages.size
    and language < after.languages.size
    and every other in 0..after.languages.size {
      other == language or identical(after.languages[other], before.languages[other])
    }
    and after.languages[language].name == before.languages[language].name
}

pub spec fn is_same_cell(before: Catalog, after: Catalog, language: Size, key: Text) -> Bool {
  language < before.languages.size
    and language < after.languages.size
    and after.own_text(language, key) == before.own_text(language, key)
    and after.approval(language, key) == before.approval(language, key)
}

spec fn only_key_differs(before: Language, after: Language, key: Str) -> Bool {
  every other: Text {
    other == key
      or (after.messages.get(other) == before.messages.get(other)
        and after.approvals.get(other) == before.approvals.get(other))
  }
}

// This function exists for its claim, since a lemma can't call one that edits.
pub fn follows_the_source(take catalog: Catalog, language: Size, key: Str, other: Str) -> Bool {
  require source < language < catalog.languages.size, catalog.has(key)
  require catalog.status(language, key) is :current, other != catalog.wording(key)

  // Any change to the source outdates a current translation, and reverting it restores that.
  claim result

  original: Text = copy catalog.wording(key)
  catalog.reword(key, other)
  was_outdated = catalog.status(language, key) is :outdated
  catalog.reword(key, original)
  was_outdated and catalog.status(language, key) is :current
}
