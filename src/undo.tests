// What u takes back, whatever was typed before it.
import extra/term_ui as ui
import ./app { App }
import ./samples { panel_of, row_of }
import ./typing { after, from_blank, left, right, type_into, up }

const editing_keys = [
  " ",
  "\r",
  "\t",
  up,
  right,
  left,
  ".",
  ",",
  "x",
  "+",
  "-",
  "<",
  ">",
  "f",
  "[",
  "]",
  "Dy",
  "Dn",
  "u",
  "1",
  "2",
  "3",
  "4",
  "5",
  "l",
  "m",
  "b",
  "c",
  "n2 3\r",
  ".\r{up}",
  ".+",
]

type Choices = List<u8> where it.size <= 30

test "carrying a dot is one step of undo" {
  expect from_blank(" \r{up.repeat(5)}u").0.pair().left == panel_of([(5000, 5000, 300)])
  expect from_blank(" \r{up}+{up}{up}u").0.pair().left == panel_of([(5000, 4750, 325)])
}

test "a dot that's put down and picked up again starts another step" {
  expect from_blank(" \r{up}\r\r{up}{up}u").0.pair().left == panel_of([(5000, 4750, 300)])
}

test "whatever is typed, undo leads back to the start" (choices: Choices) {
  start = [Pair { left: row_of(2, 300), right: row_of(3, 200) }]
  typed = choices.map(choice => editing_keys[choice % editing_keys.size]).join("")
  expect after(start, typed + "u".repeat(choices.size)).0.set.pairs == start
}

test "whatever came before, u takes back just the last edit" (choices: Choices, last: u8) {
  start = [Pair { left: row_of(2, 300), right: row_of(3, 200) }]
  typed = choices.map(choice => editing_keys[choice % editing_keys.size]).join("")
  edits = [" ", ".x", ".+", ">", "m", "b", "c", "Dy", "n2 3\r", ".\r{up}{up}"]
  edited = typed + edits[last % edits.size]
  before = after(start, typed).0.set.pairs
  if after(start, edited).0.set.pairs != before {
    expect after(start, edited + "u").0.set.pairs == before
  }
}

test "a key that changed nothing doesn't offer an undo" {
  expect not after([], each("5l1m.xm", "Dy xDy", "Dy c")).1.contains("undo")
}

test "whenever a message offers an undo, u takes back that key alone" (choices: Choices) {
  var app = App.new([Pair { left: row_of(1, 300), right: row_of(3, 200) }], 1)
  var session = ui.Session.new((80, 24))
  for choice in choices {
    // The second press is the likelier to change nothing.
    for _ in 0..2 {
      before = copy app.set.pairs
      _ = type_into(edit app, edit session, editing_keys[choice % editing_keys.size])
      if not app.notice.text.contains("u to undo") { continue }
      var undone = copy app
      undone.undo()
      expect undone.set.pairs == before
    }
  }
}
