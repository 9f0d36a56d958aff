// Why the last save left something out, for unsaved.txt and for the report on standard error.
import ./contents { File }
import ./losses { Loss }
import ./merge { Conflict }

// What stood in the way of the save. `failures` has the reason for each write that failed, and
// `source_target` is the language whose removals would have been the source's too.
pub data Obstacles {
  conflicts: Set<Conflict>,
  failures: Map<File, Text> = Map(),
  unsound_parents: List<Text> = [],
  source_target: Text? = none,
}

type Cause =
  | changed_too
  | unsound_parent
  | source_is_link
  | deleted(language: Text)
  | failed(reason: Text)

// A `predicate` is said of the thing that wasn't saved, and a `clause` has a subject of its own.
type Phrase = predicate(Text) | clause(Text)

fn Cause.phrase(self) -> Phrase {
  match self {
    :changed_too => :predicate("was changed in the files too")
    :unsound_parent => :predicate("would be circular or has no file")
    :source_is_link => :clause("the source is a link to its file")
    :deleted(language) => :clause("{language}.json was deleted")
    :failed(reason) => :clause(reason)
  }
}

// Returns the loss's line in unsaved.txt. There's none for my bare approval of a text that they've
// replaced and approved, which is no loss.
pub fn Obstacles.line_for(self, loss: Loss) -> Text? {
  loss.line(match (try @cause_of(loss)).phrase() {
    :predicate(words) => "it {words}"
    :clause(words) => words
  })
}

fn Obstacles.cause_of(self, loss: Loss) -> Cause? {
  match loss {
    :text(language, key, _) | :removal(language, key) => {
      if @was_deleted(language) { return :deleted(language) }
      if @conflicts.has(:message(language, key)) { return :changed_too }
      if loss is :removal(_, _) and @source_target == language { return :source_is_link }
      @failure_in(:language(language)) else :changed_too
    }
    :approval(language, key) => {
      if @conflicts.has(:message(language, key)) or @was_deleted(language) { return :changed_too }
      @failure_in(:record)
    }
    :parent(language, _) => {
      if @conflicts.has(:parent(language)) { return :changed_too }
      @failure_in(:record) else :unsound_parent
    }
  }
}

fn Obstacles.was_deleted(self, name: Str) -> Bool { @conflicts.has(:deleted(:language(name))) }

fn Obstacles.failure_in(self, file: File) -> Cause? { :failed(try @failures.get(file)) }

// Returns a line for each obstacle, which says what it held back and why.
pub fn Obstacles.report(self) -> List<Text> {
  var lines = List<Text>()
  for conflict in @conflicts {
    match conflict {
      :message(_, _) | :parent(_) => lines.push(report_line(conflict.name(), :changed_too))
      :deleted(:language(name)) => lines.push(report_line(held_in(:language(name)), :deleted(name)))
      // My approvals and parents are saved even so.
      :deleted(:record) => {}
    }
  }

  for file, reason in @failures { lines.push(report_line(held_in(file), :failed(reason))) }
  if @source_target is some(name) {
    lines.push(report_line("the removals in {name}", :source_is_link))
  }

  lines + @unsound_parents.map(name => report_line("the parent of {name}", :unsound_parent))
}

fn held_in(file: File) -> Text {
  match file {
    :language(name) => "the texts in {name}"
    :record => "the approvals and parents"
  }
}

fn report_line(subject: Str, cause: Cause) -> Text {
  match cause.phrase() {
    :predicate(words) => "{subject}, which {words}"
    :clause(words) => "{subject}: {words}"
  }
}
