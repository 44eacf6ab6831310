// What each key does on the main screen.
import extra/term_ui as ui
import extra/tui { Key }
import ./app { App, Notice }

// Returns false if the key means nothing.
pub fn press(edit app: App, key: Key) -> Bool {
  app.notice = Notice {}
  match key {
    :left => app.move(-1, 0)
    :right => app.move(1, 0)
    :up => app.move(0, -1)
    :down => app.move(0, 1)
    :tab => app.switch_side()
    :char('.') => app.jump(1)
    :char(',') => app.jump(-1)
    :char('f') => app.toggle_steps()
    :char(' ') => app.place_dot()
    :enter => app.toggle_carrying()
    :char('x') | :delete | :backspace => app.remove_dot()
    :char('+' | '=') => app.resize_dot(1)
    :char('-') => app.resize_dot(-1)
    :char('>') => app.resize_all(1)
    :char('<') => app.resize_all(-1)
    :char('q') => ui.quit()
    else => return false
  }

  true
}
