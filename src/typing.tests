// Helpers for tests that type keys into the view, with no terminal and no files.
import extra/term_ui as ui
import ./app { App }
import ./pair { Pair }
import ./view { FileWarnings }

pub const up = "\x1b[A"
pub const down = "\x1b[B"
pub const right = "\x1b[C"
pub const left = "\x1b[D"
pub const page_up = "\x1b[5~"
pub const page_down = "\x1b[6~"
pub const delete = "\x1b[3~"
pub const backspace = "\x7f"

// Returns the text on the screen.
pub fn type_into(edit app: App, edit session: ui.Session, typed: Str) -> Text {
  session.send_keys(typed, uses_alt: false)
  session
    .render((edit provider) => with ui.View = edit provider {
      view.show(edit app, FileWarnings {})
    })
    .text()
}

// Returns the state and the text on the screen after these keys are typed.
pub fn after(take pairs: List<Pair>, typed: Str, size: (Int, Int) = (80, 24)) -> (App, Text) {
  var app = App.new(pairs, 1), session = ui.Session.new(size)
  screen = type_into(edit app, edit session, typed)
  (app, screen)
}

pub fn from_blank(typed: Str) -> (App, Text) { after([Pair.empty()], typed) }

// Returns the words of the table's row that has this title.
pub fn table_words(screen: Str, title: Str) -> Text {
  line = screen.lines().first_where(row => row.trim().starts_with(title)) else panic("no such row")
  line.words().list().join(" ")
}

// The words on the screen, without the borders or the line breaks.
pub fn prose(screen: Str) -> Text { screen.words().filter(word => word.is_ascii()).join(" ") }
