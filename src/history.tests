import ./catalog { Approval }
import ./samples { de, fr, shop, shop_contents }

test "adopting approves only what has never been approved, and isn't empty" {
  var loaded = shop_contents()
  loaded.messages["de"]["quit"] = ""
  var history = History.new(loaded.to_catalog())
  history.apply(:adopt(de))
  history.apply(:adopt(fr))
  expect history.now().status(de, "hello") == :current
  expect history.now().status(de, "quit") == :outdated
    and history.now().status(fr, "cart") == :outdated
}

// With so few choices, generated steps often meet the same cell and the same text.
type Position = Int where 0 <= it <= 3
type Translated = Int where 1 <= it <= 3
type Name = cart | hello | quit
type Word = one | two

type Step =
  | write(Position, Name, Word)
  | approve(Position, Name)
  | adopt(Position)
  | fill(Position)
  | remove(Position, Name)
  | choose_parent(Position, Position?)
  | take_back(Translated, List<(Name, Word, Word)>, Side)
  | undo

fn Step.change(self) -> Change? {
  match self {
    :write(language, key, text) => :write(language, key.name, text.name)
    :approve(language, key) => :approve(language, key.name)
    :adopt(language) => :adopt(language)
    :fill(language) => :fill(language)
    :remove(language, key) => :remove(language, key.name)
    :choose_parent(language, parent) => :choose_parent(language, parent)
    :take_back(language, rows, winner) => {
      answers = Map.of(
        rows,
        ((key, wording, text)) => (
          copy key.name,
          Approval { source: wording.name, text: text.name },
        ),
      )
      :take_back(Frozen.of(Intake { language, answers }), winner)
    }
    :undo => none
  }
}

test "undo agrees with a list of whole versions" (steps: List<Step>) {
  var history = History.new(shop()), earlier = List<Catalog>()
  for step in steps {
    before = copy history.now()
    change = step.change() else {
      expect (history.undo() is none) == earlier.is_empty()
      expect history.now() == (earlier.pop() else before)
      continue
    }

    history.apply(change) catch _ {
      expect history.now() == before
      continue
    }

    earlier.push(before)
  }
}
