// What the screen shows.
import extra/term_ui as ui
import extra/tui { Style }
import ./app { App }
import ./dot { hundredths }
import ./flag { always_finds_larger, can_compare }
import ./keys
import ./measure { Measure }
import ./notice { Notice }
import ./numerals { value_text }
import ./pair { Pair, Side, is_within_one_percent }
import ./picture
import ./report { report }
import ./verdict { is_balanced }

const muted = Style { dim: true }
const accent = Style { color: :cyan, bold: true }
const good = Style { color: :green }
const caution = Style { color: :yellow }
const warning = Style { color: :red, bold: true }

// What's wrong with the set's files. Each has a row of its own, which no key clears.
pub data FileWarnings {
  is_export_out_of_date: Bool = false,
  save_problem: Text? = none,
  latest_outside_copy: Text? = none,
}

// This runs again after every key or timer, so the state is only changed inside a handler.
pub fn show(edit app: App, files: FileWarnings) {
  ui.with_size((columns, rows) => panels(app, columns, rows))

  // This comes and goes often, so it's above the table, which then stays where it is.
  if files.is_export_out_of_date {
    ui.label("EXPORT OUT OF DATE", style: warning, align: :center)
  }

  measures(app)
  ui.column(height: :fixed(2), () => status(app))
  if files.save_problem is some(problem) { ui.label("NOT SAVED: {problem}", style: warning) }
  if files.latest_outside_copy is some(name) {
    ui.label("CHANGED FROM OUTSIDE: the other set.json is kept as {name}", style: warning)
  }

  ui.row(gap: 2, () => {
    ui.label("Pair {app.set.current + 1} of {app.set.pairs.size}", style: accent)
    ui.label("1-5 pick  l lock  m match  r report  e export  ? keys  q quit", style: muted)
  })

  ui.on_event(event => event is :key(key, :plain) and keys.press(edit app, key))
  dialog = app.dialog else return
  match dialog {
    :new_pair => new_pair_dialog(edit app)
    :delete_pair => delete_dialog(edit app)
    :report => reading_dialog(edit app, "Report", report(app.set.pairs))
    :help => reading_dialog(edit app, "Keys", keys.help)
  }
}

fn reading_dialog(edit app: App, title: Str, text: Str) {
  lines = text.lines()
  ui.dialog(title, title, width: :fixed(80), height: :fill, () => {
    ui.scroll_list("lines", lines.size, index => ui.text(lines[index]))
    ui.label("arrows scroll  esc close", style: muted)
    if ui.is_pressed(:escape) or ui.is_pressed(:char('q')) { app.dialog = none }
  })
}

fn new_pair_dialog(edit app: App) {
  ui.dialog("new pair", "New pair", () => {
    ui.text(
      "How many dots on the left and on the right? Type 8 16, say, or 0 0 to place them all yourself."
    )
    if ui.text_input("numbers", edit app.typed_numbers) { app.add_pair() }
    ui.label(app.notice.text, style: warning)
    if ui.is_pressed(:escape) { (app.dialog, app.notice) = (none, Notice {}) }
  })
}

// It has no buttons, so that a stray Enter or Space can't answer it.
fn delete_dialog(edit app: App) {
  ui.dialog("delete pair", "Delete pair {app.set.current + 1}?", width: :fixed(60), () => {
    (left, right) = (app.pair().left.count(), app.pair().right.count())
    ui.text(
      "It has {left.with_noun("dot", "dots")} on the left and {right.with_commas()} on the right."
    )
    ui.label("y delete  n or esc cancel", style: muted)
    if ui.is_pressed(:escape) or ui.is_pressed(:char('n')) { app.dialog = none }
    if ui.is_pressed(:char('y')) {
      app.dialog = none
      app.delete_pair()
    }
  })
}

// Draws the two panels as the largest squares that fit. A character is twice as tall as it's wide.
fn panels(app: App, columns: Size, rows: Size) {
  height = max(min(rows - 2, (columns - 5) / 4), 0)
  ui.row(() => {
    ui.spacer()
    one_panel(app, :left, height)
    ui.label(" ")
    one_panel(app, :right, height)
    ui.spacer()
  })
}

fn one_panel(app: App, side: Side, height: Size) {
  panel = app.pair().panel(side)
  is_active = side == app.cursor.side
  title = "{if is_active { "▶ " } else { "" }}{side.name}: {panel.count().with_noun("dot", "dots")}"
  ui.panel(
    title,
    width: :fixed(2 * height + 2),
    height: :fixed(height + 2),
    border_style: if is_active { accent } else { muted },
    () => ui.canvas((edit frame) => {
      picture.draw(edit frame, panel, if is_active { (app.cursor.x, app.cursor.y) } else { none })
    }),
  )
}

// A table with a column for each measure.
fn measures(app: App) {
  pair = app.pair()
  table_row("", measure => {
    is_target = measure == app.target
    (
      "{if is_target { "▶" } else { "" }}{Int(measure) + 1} {measure.label}",
      Style { bold: true, reverse: is_target },
    )
  })

  for side in Side.all {
    table_row(side.name, measure => {
      amount = value_text(pair.panel(side).value(measure))
      if app.locked == measure { ("lock {amount}", accent) } else { (amount, Style {}) }
    })
  }

  table_row("apart", measure => status_cell(pair, measure))
  table_row("set", measure => set_cell(app.set.pairs, measure))
}

fn status_cell(pair: Pair, measure: Measure) -> (Text, Style) {
  claim result.0.starts_with("matched") == is_within_one_percent(pair, measure)
  claim (result.0 == "NOT REACHED")
    == (pair.asked.has(measure) and not is_within_one_percent(pair, measure))

  match pair.status(measure) {
    :matched => ("matched {pair.percent_apart(measure) else "-"}", good)
    :not_reached => ("NOT REACHED", warning)
    :unmatched => (pair.percent_apart(measure) else "-", Style {})
  }
}

// A measure that's matched in every pair can still be flagged, which is a milder fault.
fn set_cell(pairs: [Pair], measure: Measure) -> (Text, Style) {
  claim result.0.starts_with("FLAG")
    == (always_finds_larger(pairs, measure, :higher) or always_finds_larger(pairs, measure, :lower))

  // A flag is never played down while some pair is visibly apart.
  claim if result.0 == "FLAG: slight" {
    every pair in pairs {
      if can_compare(pair, measure) { is_within_one_percent(pair, measure) }
    }
  }

  // Without a flag, it gives the verdict.
  claim if not result.0.starts_with("FLAG") {
    if is_balanced(pairs, measure) {
      result.0 == "balanced"
    } else {
      result.0 == "UNBALANCED" and result.1 == warning
    }
  }

  direction = flag.flag(pairs, measure) else return verdict_cell(pairs, measure)
  is_slight =
    pairs.all(pair => flag.direction(pair, measure) is none or pair.status(measure) == :matched)
  if is_slight { ("FLAG: slight", caution) } else { ("FLAG: {direction.name}", warning) }
}

fn verdict_cell(pairs: [Pair], measure: Measure) -> (Text, Style) {
  if verdict.tally(pairs, measure).is_even() { ("balanced", good) } else { ("UNBALANCED", warning) }
}

fn table_row(title: Str, cell: fn(Measure) -> (Text, Style)) {
  ui.row(() => {
    ui.spacer()
    ui.label(title, style: muted, width: :fixed(6))
    for measure in Measure.all {
      (text, style) = cell(measure)
      ui.row(width: :fixed(max(measure.label.size + 4, 14)), () => {
        ui.spacer()
        ui.label(text, style: style)
      })
    }

    ui.spacer()
  })
}

fn status(app: App) {
  if not app.notice.text.is_empty() {
    ui.text(app.notice.text, style: if app.notice.is_warning { warning } else { Style {} })
  } else if app.chosen() is some((index, dot)) {
    place = "{hundredths(dot.x)}, {hundredths(dot.y)}, radius {hundredths(dot.radius)}"
    ui.label(
      "{if app.cursor.is_carrying() { "Carrying dot" } else { "Dot" }} {index + 1} at {place}"
    )
  } else {
    ui.label("Cursor at {hundredths(app.cursor.x)}, {hundredths(app.cursor.y)}")
  }
}
