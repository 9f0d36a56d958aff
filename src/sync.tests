// Runs generated sessions, in which someone else edits the files too, beside a model of the spec.
import io
import json
import system { FakeDisk }
import ./app { choose_parent, go_to, on_disk, open_app, type_in }
import ./catalog { Approval, Catalog }
import ./rescue

with Fs, Disk, FileInfo, FileControl = FakeDisk.new()

const names: List<Text> = ["en", "de", "fr", "fr-CA"]

type Position = Int where 0 <= it <= 3
type Name = cart | quit
type Word = one | two

// What the user can do to the table.
type Edit =
  | write(Position, Name, Word)
  | approve(Position, Name)
  | adopt(Position)
  | fill(Position)
  | remove(Position, Name)
  | choose_parent(Position, Position?)

fn Edit.perform(self, edit app: App) {
  match self {
    :write(language, key, word) => type_in(edit app, language, key.name, word.name)
    :approve(language, key) => {
      go_to(edit app, language)
      app.approve(key.name)
    }
    :adopt(language) => {
      go_to(edit app, language)
      app.adopt()
    }
    :fill(language) => {
      go_to(edit app, language)
      app.fill()
    }
    :remove(language, key) => {
      go_to(edit app, language)
      app.remove(key.name)
    }
    :choose_parent(language, parent) => choose_parent(edit app, language, parent)
  }
}

// `approved` has the source and the text of each approval.
type Model {
  texts: Map<(Int, Name), Text> = Map.of(Name.all, key => ((0, key), "one")),
  approved: Map<(Int, Name), (Text, Text)> = Map(),
  parents: List<Int?> = [none, none, none, 2],
}

fn Model.owner(self, language: Int?, key: Name) -> Int? {
  here = try language
  if @texts.has((here, key)) { here } else { @owner(@parents[here], key) }
}

fn Model.leads_to(self, language: Int?, target: Int) -> Bool {
  language is some(here) and (here == target or @leads_to(@parents[here], target))
}

fn Model.approve(edit self, language: Int, key: Name) {
  if @texts.get((language, key)) is some(text) {
    @approved[(language, key)] = (@texts[(0, key)], text)
  }
}

fn Model.write(edit self, language: Int, key: Name, text: Str) {
  is_inherited = @owner(@parents[language], key) is some(from) and @texts[(from, key)] == text
  if is_inherited and @texts.get((language, key)) != text { return }
  @texts[(language, key)] = text
  @approve(language, key)
}

fn Model.file(self, language: Int) -> Map<Text, Text> {
  var messages = Map<Text, Text>()
  for (owner, key), text in @texts {
    if owner == language { messages[key.name] = text }
  }

  messages
}

fn Model.is_current(self, language: Int, key: Name) -> Bool {
  language == 0 or @approved.get((language, key)) == (@texts[(0, key)], @texts[(language, key)])
}

// With only two messages, there are never two twins to disagree.
fn Model.fill(edit self, language: Int) {
  for (key, twin) in [(Name.cart, Name.quit), (Name.quit, Name.cart)] {
    text = copy (@texts.get((language, twin)) else continue)
    if @owner(language, key) is none
        and @texts[(0, key)] == @texts[(0, twin)]
        and @is_current(language, twin) {
      @write(language, key, text)
    }
  }
}

fn Model.follow(edit self, change: Edit) {
  match change {
    :write(language, key, word) => @write(language, key, word.name)
    :approve(language, key) => @approve(language, key)
    :adopt(language) => for key in Name.all {
      if not @approved.has((language, key)) { @approve(language, key) }
    }
    :fill(language) => @fill(language)
    :remove(language, key) => if language > 0 and @texts.swap_remove((language, key)) is not none {
      _ = @approved.swap_remove((language, key))
    }
    :choose_parent(language, parent) => if language > 0 and not @leads_to(parent, language) {
      @parents[language] = parent
    }
  }
}

fn Model.worklist(self, language: Int) -> List<Text> {
  Name.all
    .filter(key => not (@owner(language, key) is some(from) and @is_current(from, key)))
    .map(key => json.quote(key.name))
}

fn Model.expect_same_cells(self, app: App) {
  for language in 1..names.size {
    expect app.task_counts[language] == @worklist(language).size
    for key in Name.all {
      owner = @owner(language, key)
      text = @texts[(owner else 0, key)]
      expect app.catalog().shown(language, key.name) == text
      expect app.catalog().status(language, key.name) == match owner {
        none => :missing
        some(from) if from != language => :inherited(from)
        some(_) if @approved.get((language, key)) == (@texts[(0, key)], text) => :current
        some(_) => :outdated
      }
    }
  }
}

fn Model.write_file(self, language: Int) {
  Fs.write_file("app/{names[language]}.json", json.encode(@file(language)))
}

// Returns the model of a new folder, whose files it writes.
fn new_folder() -> Model {
  model = Model {}
  for language in 0..names.size { model.write_file(language) }
  model
}

fn save_and_check(edit app: App, model: Model) {
  expect run(edit app, "app", :save) and app.is_saved()
  for language, name in names {
    expect json.decode<Map<Text, Text>>(io.read("app/{name}.json")) == model.file(language)
    if language == 0 { continue }
    worklist = io.read_text("app/worklists/{name}.txt")
    listed = worklist.lines().filter(line => line.starts_with("\"")).map(line => copy line)
    expect listed.sorted() == model.worklist(language)
  }
}

// What ends a run of edits.
type Pause = restart | save_then_write_elsewhere(Position, Name, Word)

test "the cells and the saved files agree with a model" (rounds: List<(List<Edit>, Pause)>) {
  var model = new_folder()
  var app = open_app()
  for (edits, pause) in rounds {
    for each in edits {
      each.perform(edit app)
      model.follow(each)
      model.expect_same_cells(app)
    }

    match pause {
      :restart => {
        save_and_check(edit app, model)
        app = open_app()
      }
      :save_then_write_elsewhere(language, key, word) => {
        save_and_check(edit app, model)
        model.texts[(language, key)] = word.name
        model.write_file(language)
        expect run(edit app, "app", :reload) and app.is_saved()
      }
    }

    model.expect_same_cells(app)
  }

  save_and_check(edit app, model)
}

test "whichever write fails, the changes stay unsaved until a later save works" {
  var model = new_folder()
  var app = open_app()
  for language in 1..=2 {
    type_in(edit app, language, "cart", "two")
    model.write(language, :cart, "two")
  }

  Fs.failing_changes = [each(0..40)]
  expect run(edit app, "app", :save) == app.is_saved()
  Fs.failing_changes = []
  save_and_check(edit app, model)
  model.expect_same_cells(open_app())
}

test "whichever write fails, what I do next isn't taken for a conflict or overruled" {
  var model = new_folder()
  var app = open_app()
  type_in(edit app, 2, "cart", "two")
  Fs.failing_changes = [each(0..40)]
  _ = run(edit app, "app", :save)
  Fs.failing_changes = []

  if each(false, true) {
    app.undo()
    expect not app.is_saved() or on_disk() == app.catalog()
  } else {
    type_in(edit app, 2, "cart", "three")
    model.write(2, :cart, "three")
  }

  save_and_check(edit app, model)
  model.expect_same_cells(open_app())
}

test "an undo isn't overruled if the folder couldn't be read after a failed save" {
  model = new_folder()
  var app = open_app()
  type_in(edit app, 2, "cart", "two")

  // The disk goes away once the files and the record are saved.
  Fs.failing_calls = [100] + List.filled(1000, 0)
  expect not run(edit app, "app", :save)
    and app.notice is some(notice)
    and notice.text.contains("worklists")
  Fs.failing_calls = []

  app.undo()
  save_and_check(edit app, model)
}

test "whenever the disk goes away, the files that were saved before that are known to be mine" {
  model = new_folder()
  var app = open_app()
  for language in 1..=2 { type_in(edit app, language, "cart", "two") }
  Fs.failing_calls = [each(0..160)] + List.filled(1000, 0)
  _ = run(edit app, "app", :save)
  Fs.failing_calls = []

  // The editor can't tell whether the write that failed took effect, so that file is left out.
  warning = app.notice?.text else panic("a save always says how it went")
  for language in 1..=2 {
    file_name = "{names[language]}.json"
    expect warning.contains(file_name)
      or app.base.contents.messages[names[language]] == on_disk().languages[language].messages
  }

  expect warning.contains(".stale.json")
    or app.base.contents.record == storage.load("app", none).contents.record
}

// What ends a run of edits, when two editors are open on one folder.
type Action = write_elsewhere(Position, Name, Word) | undo | sync(Goal, Side) | hang_up

// Saves or reloads, and returns the conflicts that it was asked about, or none if it was refused.
fn sync_and_answer(edit app: App, goal: Goal, winner: Side) -> Set<Conflict>? {
  if run(edit app, "app", goal) { return Set() }
  :conflicts(listed, _) = copy (try app.dialog) else panic("it opened another dialog")
  if run(edit app, "app", goal, Decision { winner, listed }) { listed } else { none }
}

// Each text is from the side that changed it, and a conflict goes wholly to its winner.
fn expect_merged(before: App, theirs: Catalog, after: Catalog, winner_of: fn(Conflict) -> Side?) {
  (base, mine) = (before.base.contents.to_catalog(), before.catalog())
  for language, name in names {
    for key in base.keys() {
      text = after.own_text(language, key)
      if winner_of(:message(name, key)) is some(winner) {
        expected = if winner is :mine { mine } else { theirs }
        expect text == expected.own_text(language, key)
        expect after.approval(language, key) == expected.approval(language, key)
        continue
      }

      for side in [mine, theirs] {
        expect side.own_text(language, key) == base.own_text(language, key)
          or side.own_text(language, key) == text
      }

      expect text == mine.own_text(language, key) or text == theirs.own_text(language, key)
    }
  }
}

fn act(edit app: App, action: Action) {
  (before, theirs) = (copy app, on_disk())
  match action {
    :write_elsewhere(language, key, word) => {
      var messages = copy theirs.languages[language].messages
      messages[key.name] = word.name
      Fs.write_file("app/{names[language]}.json", json.encode(messages))
    }
    :undo => app.undo()
    :sync(goal, winner) => {
      listed = sync_and_answer(edit app, goal, winner) else {
        expect app.notice is some(notice) and notice.text.contains("circle")
        expect on_disk() == theirs and app.catalog() == before.catalog()
        return
      }

      expect on_disk() == if goal is :reload { theirs } else { app.catalog() }
      expect_merged(before, theirs, app.catalog(), each => if listed.has(each) {
        winner
      } else {
        none
      })
    }
    :hang_up => {
      report = rescue.run(app, "app")
      app = open_app()
      expect_merged(before, theirs, app.catalog(), each => {
        if report.any(line => line.starts_with("{each.name()},")) { :theirs } else { none }
      })
    }
  }
}

// Otherwise q would drop a change without asking.
fn expect_no_hidden_change(app: App) {
  expect not app.is_saved() or app.catalog() == app.base.contents.to_catalog()
}

test "two editors and a translator lose no text unasked, and the folder always loads" (
  turns: List<(Bool, List<Edit>, Action)>,
) {
  _ = new_folder()
  var editors = [open_app(), open_app()]
  for (is_second, edits, action) in turns
      + [(false, [], :sync(:save, :mine)), (true, [], :hang_up)] {
    edit app = editors[if is_second { 1 } else { 0 }]
    for each in edits {
      each.perform(edit app)
      expect_no_hidden_change(app)
    }

    act(edit app, action)
    expect_no_hidden_change(app)
  }
}

test "a save is refused if my parent and theirs make a circle" {
  _ = new_folder()
  var first = open_app(), second = open_app()
  choose_parent(edit first, 1, 2)
  choose_parent(edit second, 2, 1)
  expect run(edit first, "app", :save) and not run(edit second, "app", :save)
  expect second.notice?.text == "Can't save: the fallbacks go in a circle: fr → de → fr"
  expect on_disk() == first.catalog() and not second.is_saved()
}

test "a reload notices that the source's keys were only put in another order" {
  Fs.write_file("app/en.json", `{"a": "One", "b": "Two"}`)
  var app = open_app()
  Fs.write_file("app/en.json", `{"b": "Two", "a": "One"}`)
  expect run(edit app, "app", :reload) and app.rows.value == ["b", "a"] and app.is_saved()
}

test "the selection stays on its language when a file is added, and leaves one that's removed" {
  for name in ["en", "fr"] { Fs.write_file("app/{name}.json", `{}`) }
  var app = open_app()
  go_to(edit app, 1)
  Fs.write_file("app/de.json", `{}`)
  expect run(edit app, "app", :reload) and app.catalog().name(app.column) == "fr"
  io.remove("app/fr.json")
  expect run(edit app, "app", :reload) and app.catalog().name(app.column) == "en"
}

test "the first save records the source, and a save is refused if that has since changed" {
  for name in ["de", "en"] { Fs.write_file("app/{name}.json", `{}`) }
  var app = App.new(storage.load("app", "de"))
  expect run(edit app, "app", :save) and on_disk().name(0) == "de"
  Fs.write_file("app/.stale.json", `{"source": "en"}`)
  expect not run(edit app, "app", :save)
  expect app.notice?.text == "Can't save: .stale.json says that the source is en, not de"
}

type CellEdit = Edit where it is :write(_, _, _) | :approve(_, _) | :remove(_, _)

// Each language has both messages, and each translation of "cart" is current. The record also has a
// parent, and an approval for a language whose file is away.
fn start_with_full_files() -> App {
  for name in names {
    Fs.write_file("app/{name}.json", `{"cart": "NAME", "quit": "NAME"}`.replace("NAME", name))
  }

  var record = contents.Record { source: "en", parents: Map.of_pairs([("de", some("en"))]) }
  for name in names[1..] + ["es"] {
    record.approvals[name] = Map.of_pairs([("cart", Approval { source: "en", text: name })])
  }

  Fs.write_file("app/.stale.json", json.encode(record))
  open_app()
}

test "whichever files are deleted, each is asked about once, and is whole or gone afterward" (
  edits: List<CellEdit>,
  is_deleted: [Bool; 4],
  is_record_deleted: Bool,
  winner: Side,
  reloads_first: Bool,
) {
  var app = start_with_full_files()
  before = storage.load("app", none).contents
  for each in edits { each.perform(edit app) }
  mine = before.updated(app.catalog())

  var expected = copy mine, questions = List<Text>()
  for language, name in names {
    is_changed = mine.messages[name] != before.messages[name]
    if not is_deleted[language] or (language == 0 and not is_changed) { continue }
    io.remove("app/{name}.json")
    if is_changed { questions.push("{name}.json (deleted)") }
    if not is_changed or winner is :theirs { _ = expected.messages.swap_remove(name) }
  }

  if is_record_deleted {
    io.remove("app/.stale.json")
    questions.push(".stale.json (deleted)")
  }

  (untouched, shown) = (copy Fs.files, copy app.catalog())
  listed = sync_and_answer(edit app, if reloads_first { :reload } else { :save }, winner)
  if not expected.messages.has("en") {
    expect listed is none and Fs.files == untouched and app.catalog() == shown
    return
  }

  asked = listed else panic("it was refused")
  expect asked.map(conflict => conflict.name()).sorted() == questions.sorted()
  if reloads_first {
    expect Fs.files == untouched
    expect winner is :theirs or questions.is_empty() or not app.is_saved()
    expect run(edit app, "app", :save)
  }

  after = storage.load("app", none).contents
  expect after.messages == expected.messages and on_disk() == app.catalog() and app.is_saved()
  is_forgotten = is_record_deleted and winner is :theirs
  expect after.record.parents.has("de") == not is_forgotten
  expect after.record.approvals.has("es") == not is_forgotten
  for name in names {
    for key in shown.keys() {
      (was, my) = (before.language(name), mine.language(name))
      is_dropped = not after.messages.has(name)
        and (reloads_first or my.messages.get(key) != was.messages.get(key))
      is_mine = not is_dropped and my.approvals.get(key) != was.approvals.get(key)
      expect after.language(name).approvals.get(key)
        == if is_mine {
          my.approvals.get(key)
        } else if is_forgotten {
          none
        } else {
          was.approvals.get(key)
        }
    }
  }
}

test "a deleted file is one conflict, even if its approvals went with it" {
  var app = start_with_full_files()
  type_in(edit app, 2, "cart", "two")
  io.remove("app/fr.json")
  Fs.write_file("app/.stale.json", `{"source": "en"}`)
  expect sync_and_answer(edit app, :save, each(Side.all))
    == Set.of([Conflict.deleted(:language("fr"))])
}

test "a file counts as deleted if the editor only ever wrote it, or only met it at a reload" {
  Fs.write_file("app/en.json", `{}`)
  var app = open_app()
  goal = each<Goal>(:save, :reload)
  if goal is :reload { Fs.write_file("app/.stale.json", `{"source": "en"}`) }
  expect run(edit app, "app", goal)
  io.remove("app/.stale.json")
  expect sync_and_answer(edit app, :reload, :theirs) == Set.of([Conflict.deleted(:record)])
  expect run(edit app, "app", :save)
}

test "a deleted source that I haven't changed is refused, and nothing is written" {
  var app = start_with_full_files()
  type_in(edit app, 2, "cart", "two")
  io.remove("app/en.json")
  before = copy Fs.files
  expect not run(edit app, "app", :save) and Fs.files == before and not app.is_saved()
  expect app.notice?.text == "Can't save: there's no en.json for the source language"
}

test "whichever write fails, the next save puts the files that I kept back whole" {
  var app = start_with_full_files()
  type_in(edit app, 2, "cart", "two")
  mine = app.base.contents.updated(app.catalog())
  for name in ["fr.json", ".stale.json"] { io.remove("app/{name}") }
  expect not run(edit app, "app", :save)
  some(:conflicts(listed, _)) = copy app.dialog else panic("it didn't ask")

  Fs.failing_changes = [each(0..40)]
  _ = run(edit app, "app", :save, Decision { winner: :mine, listed })
  Fs.failing_changes = []
  expect sync_and_answer(edit app, :save, :mine) is not none
  expect storage.load("app", none).contents == mine
}

test "a file keeps the layout that it was last seen with, even if it's deleted and put back" {
  var app = start_with_full_files()
  type_in(edit app, 2, "cart", "two")
  theirs = "\{\r\n\t" + `"quit" : "\u0066r",` + "\r\n\r\n\t" + `"cart" : "fr"` + "\r\n}"
  Fs.write_file("app/fr.json", theirs)
  if each(false, true) {
    expect run(edit app, "app", :reload)
    io.remove("app/fr.json")
    if each(false, true) { _ = sync_and_answer(edit app, :reload, :mine) }
  }

  _ = sync_and_answer(edit app, :save, :mine)
  expect io.read("app/fr.json") == theirs.replace(`"fr"`, `"two"`).bytes
}

table Tag    | text: Str {
  en         | "en"
  zh         | "zh"
  zh_hant    | "zh-Hant"
  zh_hant_tw | "zh-Hant-TW"
}

type Event = choose(Tag, parent: Tag?) | arrive(Tag) | sync(Goal) | hang_up

// Which files there are, and what I've chosen.
type Family { present: Set<Tag>, chosen: Map<Tag, Tag?> = Map() }

fn Family.parent(self, tag: Tag) -> Tag? {
  if @chosen.has(tag) { return @chosen[tag] }
  Tag.all[..Int(tag)].last_where(shorter => shorter != :en and @present.has(shorter))
}

fn Family.choose(edit self, edit app: App, tag: Tag, parent: Tag?) {
  language = app.catalog().find(tag.text) else return
  position: Size? = if parent is some(other) {
    app.catalog().find(other.text) else return
  } else {
    none
  }

  is_circular = position is some(at) and app.catalog().fallbacks.chains[at].has(language)
  is_news = tag != :en and not is_circular and @chosen.get(tag) != some(parent)
  was_saved = app.is_saved()

  choose_parent(edit app, language, position)
  if is_news { @chosen[tag] = parent }
  expect app.is_saved() == (was_saved and not is_news)
}

test "whichever files arrive, a parent is the one that I last chose, or else follows the name" (
  events: List<Event>,
) {
  var family = Family { present: Set.of([Tag.en, :zh_hant_tw]) }
  for tag in family.present { Fs.write_file("app/{tag.text}.json", `{}`) }
  var app = open_app()
  for event in events + [:arrive(:zh), :arrive(:zh_hant), :hang_up] {
    match event {
      :choose(tag, parent) => family.choose(edit app, tag, parent)
      :arrive(tag) => {
        Fs.write_file("app/{tag.text}.json", `{}`)
        family.present.add(tag)
      }
      :sync(goal) => expect run(edit app, "app", goal)
      :hang_up => {
        expect rescue.run(app, "app").is_empty() and not io.exists("app/unsaved.txt")
        app = open_app()
      }
    }

    if event is :choose(_, _) | :arrive(_) { continue }
    for tag in family.present {
      language = app.catalog().find(tag.text) else panic("it has no column")
      expect app.catalog().parent_name(language) == family.parent(tag).map(each => copy each.text)
    }
  }
}
