import system { FakeDisk }

with Fs, Disk, FileInfo, FileControl = FakeDisk.new()

fn write(name: Str, text: Str) { Fs.write_file("app/{name}", text) }

fn problem_loading(source: Str? = none) -> Text {
  _ = load("app", source).to_catalog() catch Problem(problem) { return problem.message }
  "none"
}

test "each language's file is loaded in its order, and other files are ignored" {
  write("en.json", "\u{feff}" + `{"b": "Two", "a": "One"}`)
  write("fr.json", `{"a": "Un"}`)
  write("package.json", "[]")
  write("de.txt", "")
  loaded = load("app", none)
  expect loaded.messages.keys() == ["en", "fr"] and loaded.messages["en"].keys() == ["b", "a"]
}

test "the source is English unless the user or the record names another" {
  write("de.json", `{}`)
  expect problem_loading() == "there's no en.json for the source language"
  expect load("app", "de").record.source == "de"
  write(record_name, `{"source": "de"}`)
  expect load("app", none).record.source == "de"
  expect problem_loading("en") == ".stale.json says that the source is de, not en"
}

test "a file that isn't an object of strings is refused, with its line" {
  write("en.json", `{}`)
  write(
    "fr.json",
    "\{\n" + each(`"a": 1}`, `"a": {"b": "c"}}`, `"a": null}`, `"a": "x", "a": "y"}`, `"a`),
  )
  expect problem_loading().starts_with("fr.json, line 2: ")
}

test "a damaged or newer record is refused, since saving would erase it" {
  write("en.json", `{}`)
  write(record_name, each("", `{"source": "en", "notes": []}`))
  expect problem_loading().starts_with(".stale.json")
}
