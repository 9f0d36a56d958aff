// Returns contents with an empty file for each name, of which the first is the source.
fn with_languages(names: [Str], parents: Str = "\{}") -> Contents {
  Contents {
    messages: Map.of(names, name => (copy name, Messages())),
    record: json.decode_saved<Record>("\{\"source\": \"{names[0]}\", \"parents\": {parents}}"),
  }
}

fn chains(contents: Contents) -> List<Text> {
  loaded = contents.to_catalog()
  loaded.fallbacks.chains.map(chain => loaded.names(chain).join(" "))
}

fn problem_in(contents: Contents) -> Text? {
  _ = contents.to_catalog() catch problem { return problem.message }
  none
}

fn problem_with(parents: Str) -> Text? {
  problem_in(with_languages(["en", "en-GB", "fr"], parents))
}

expect is_language_name(each("fr", "fil", "pt_BR", "zh-Hant-TW", "es-419"))
expect not is_language_name(each("", "f", "package", "fr-", "-fr", "fr.old", "12", "fr CA"))

test "a region falls back to the longest name that it starts with" {
  expect chains(with_languages([
    "en", "zh-Hant-TW", "zh", "zh-Hant", "en_GB", "fil", "fi", "pt-BR",
  ])) == ["en", "en_GB en", "fi", "fil", "pt-BR", "zh", "zh-Hant zh", "zh-Hant-TW zh-Hant zh"]
}

expect chains(with_languages(["en-US", "en"])) == ["en-US", "en"]

test "a recorded parent comes before an implied one" {
  expect chains(with_languages(["en", "fr", "fr-CA"], `{"fr": "fr-CA", "fr-CA": null}`))
    == ["en", "fr fr-CA", "fr-CA"]
}

test "a circular chain in the record is refused" {
  expect with_languages(["en", "de", "fr", "fr-CA"], `{"fr": "de", "de": "fr-CA"}`)
    .to_catalog() fails Problem { message: "the fallbacks go in a circle: fr-CA → fr → de → fr-CA" }
}

test "a circle is refused even if it goes through the source, or languages that have no file" {
  (parents, circle) = each(
    (`{"en": "fr", "fr": "en"}`, "en → fr → en"),
    (`{"en": "en"}`, "en → en"),
    (`{"en": "en-GB"}`, "en → en-GB → en"),
    (`{"ca": "es", "es": "pt", "pt": "es"}`, "es → pt → es"),
  )
  expect problem_with(parents) == "the fallbacks go in a circle: {circle}"
}

test "a parent for the source is refused, and not ignored" {
  expect problem_with(`{"en": "fr"}`) == "en is the source, so it can't fall back to fr"
  expect problem_with(`{"en": "es"}`) == "en is the source, so it can't fall back to es"
  expect problem_with(`{"en": null}`) is none
}

test "of all small records, exactly those with sound parents are loaded" {
  names: List<Text> = ["en", "de", "fr", "es"]
  parents = names.map(_ => each(none, some(0), some(1), some(2), some(3)))
  var contents = with_languages(["en", "de", "fr"])
  for at, parent in parents {
    contents.record.parents[names[at]] = parent.map(to => copy names[to])
  }

  // With four languages, only a circle can be followed for four steps. There's no file for es.
  var reached = copy parents
  for _ in 1..4 { reached = reached.map(at => parents[try at]) }
  is_sound = parents[0] is none and not parents[..3].has(3) and reached.all(at => at is none)
  expect (problem_in(contents) is none) == is_sound
}

test "a parent that has no file is refused" {
  expect with_languages(["en", "ca"], `{"ca": "es"}`).to_catalog() fails Problem {
    message: "ca falls back to es, which has no file",
  }
}

test "what's remembered about a language is kept while its file is away" {
  var contents = with_languages(["en"], `{"ca": "es"}`)
  contents.record.approvals["ca"] = Map.of_pairs([("a", Approval { source: "One", text: "Un" })])
  expect contents.updated(contents.to_catalog()) == contents
}

test "a recorded choice is kept, even if it's what the name implies, or no parent for the source" {
  contents = with_languages(["en", "fr", "fr-CA"], `{"en": null, "fr-CA": "fr"}`)
  expect contents.updated(contents.to_catalog()) == contents
}

fn Catalog.give_parent(edit self, language: Size, parent: Size?, is_chosen: Bool) {
  if is_chosen { @choose_parent(language, parent) } else { @set_parent(language, parent) }
}

test "a parent, chosen or not, is saved among the table's languages, even one whose file had gone" {
  var edited = with_languages(["en", "fr", "fr-CA"]).to_catalog()
  edited.give_parent(2, none, is_chosen: each(true, false))
  expect chains(with_languages(["en", "fr-CA"]).updated(edited)) == ["en", "fr", "fr-CA"]
}

type Position = Int where 0 <= it <= 4

test "whichever parents are set or chosen, they load again" (
  steps: List<(Position, Position?, Bool)>,
) {
  var contents = with_languages(["en", "de", "fr", "fr-CA", "fr-CA-QC"])
  for (language, parent, is_chosen) in steps {
    var edited = contents.to_catalog()
    edited.give_parent(language, parent, is_chosen) catch _ { continue }
    contents = contents.updated(edited)
    expect contents.to_catalog().fallbacks.chains == edited.fallbacks.chains
  }
}
