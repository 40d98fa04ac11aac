// The whole screen, the table's keys, and those that work anywhere.
import extra/term_ui as ui
import extra/tui { Style }
import ./app { App, demo_speed }
import ./breaks_view
import ./events { Language }
import ./feed { Feed }
import ./figures { Figures, Row, Tally }
import ./numerals
import ./selection { Selection }
import ./styles { alarm, caution, good, muted, plain }
import ./wording

const notice_time = 8s

// A silent feed may only mean a quiet hotline, so it's marked well before advice is withdrawn.
const long_silence = 5m

const usual_clock_error = 1m

const rows_for_large_numerals = 30

table Column | title: Str  | min_width: Size {
  language   | "Language"  | 14
  waiting    | "Waiting"   | 8
  longest    | "Longest"   | 9
  uncovered  | "Uncovered" | 10
  on_duty    | "On duty"   | 8
  places     | "Keep"      | 6
  answered   | "Answered"  | 9
  abandoned  | "Abandoned" | 10
  prompt     | "Prompt"    | 7
}

// The panel's border and padding, and room for a scrollbar.
const table_margins = 5

// This runs again after every key or timer, so it changes the state only inside a handler.
pub fn show(edit app: App) {
  plan = app.plan()
  measured = figures.measure(app.board.calls, plan, app.now, app.period, app.target)

  ui.with_size((columns, rows) => {
    title_bar(app)
    totals(app, measured.total, columns, is_large: rows >= rows_for_large_numerals)
    is_short = measured.total.uncovered() > 0
    ui.label(wording.headline(measured), style: if is_short { alarm } else { good }, align: :center)
    languages(edit app, measured.rows, columns, max_rows: rows * 2 / 5)
    breaks_view.show(edit app, plan)
    lost_calls(app)
    if app.source is :feed(feed) { feed_warnings(feed) }
    notice(edit app)
    ui.row(gap: 2, () => {
      ui.label("↑↓ tab move", style: muted)
      ui.key_help()
    })
  })

  // The help line has no room for this key, so the notice after a cancel names it.
  if ui.is_pressed(:char('u')) { app.undo_cancel() }
  if ui.is_pressed(:char('p'), help: "period") { app.period = app.period.next }
  if ui.is_pressed(:char('q'), help: "quit") { ui.quit() }
}

fn title_bar(app: App) {
  ui.row(gap: 2, padding: (1, 0), () => {
    ui.label("Hotline wallboard", style: Style { bold: true })
    ui.spacer()
    match app.source {
      :feed(_) => feed_age(app)
      :demo(_) => ui.label("DEMO: made-up calls, at {demo_speed}× speed", style: caution)
    }

    ui.label(wording.clock(app.zone, app.now), style: Style { bold: true })
  })
}

fn feed_age(app: App) {
  age = app.last_event_age() else return ui.label("no events yet", style: caution)
  if age < -usual_clock_error {
    return ui.label("last event is dated in the future", style: caution)
  }

  style = if age < long_silence { muted } else { caution }
  ui.label("last event {wording.stopwatch(max(age, 0s))} ago", style)
}

fn totals(app: App, total: Tally, columns: Size, is_large: Bool) {
  tiles: List<(Text, Column)> = [
    ("Waiting", :waiting),
    ("Longest wait", :longest),
    ("Uncovered", :uncovered),
    ("Abandoned", :abandoned),
    ("Within {app.target}", :prompt),
  ]

  ui.row(
    () => for (title, column) in tiles {
      (value, style) = cell(Row { language: "All", tally: total }, column, app.target)
      ui.column(width: :fill, () => {
        ui.label(title, style: muted, align: :center)
        lines = if is_large { numerals.rows(value, columns / tiles.size) } else { [value] }
        for line in lines {
          ui.label(line, style: Style { ..style, bold: true, dim: false }, align: :center)
        }
      })
    }
  )
}

fn languages(edit app: App, rows: [Row], columns: Size, max_rows: Size) {
  layout = Layout.new(columns, has_places: rows.any(row => row.wanted > 0))
  title = "Languages · answered and abandoned in the last {app.period.title}"
  ui.panel(title, height: :fixed(min(rows.size + 3, max_rows)), padding: (1, 0), () => {
    table_row(layout, column => (column.title, Style { bold: true }))

    // A list scrolls to keep its selection in view, which could hide the shortages at the top. So
    // this one has a selection on show only while it has the focus.
    names = rows.map(row => row.language)
    has_focus = ui.has_focus("languages")
    if has_focus or app.selected_language is not :unused { app.selected_language.follow(names) }
    selection = if has_focus { app.selected_language } else { Selection.nothing }
    chosen = selection.list("languages", names, i => {
      row = rows[i]
      table_row(layout, column => cell(row, column, app.target))
    })

    selected = chosen else return
    app.selected_language = :of(names[selected])
    minimum_keys(edit app, names[selected])
  })
}

fn minimum_keys(edit app: App, language: Language) {
  if ui.is_pressed(:char('>'), help: "raise minimum") { app.board.raise_minimum(language) }
  if ui.is_pressed(:char('<'), help: "lower minimum") { app.board.lower_minimum(language) }
}

// The language and the number waiting share `first_width`, so a name can use the room that a short
// number leaves. Each of the `others` is `extra_width` wider than it has to be.
data Layout { first_width: Int, others: List<Column>, extra_width: Int }

// The table is no wider with places, which take their room from the first two columns.
fn Layout.new(columns: Size, has_places: Bool) -> Layout {
  shown = Column.all.filter(column => has_places or column is not :places)
  table_width = Column.all.sum(column => column.min_width) - Column.places.min_width
  extra_width = max(columns - table_margins - table_width, 0) / shown.size
  others = shown.filter(column => column is not :language | :waiting)
  first_width = table_width - others.sum(column => column.min_width) + 2 * extra_width
  Layout { first_width, others, extra_width }
}

fn table_row(layout: Layout, content: fn(Column) -> (Text, Style)) {
  ui.row(() => {
    ui.row(width: :fixed(layout.first_width), gap: 1, () => {
      (language, language_style) = content(:language)
      (waiting, waiting_style) = content(:waiting)
      ui.label(language, language_style, width: :fill)
      ui.label(waiting, waiting_style)
    })

    for column in layout.others {
      (text, style) = content(column)
      ui.label(text, style, :right, :fixed(column.min_width + layout.extra_width))
    }
  })
}

fn cell(row: Row, column: Column, target: Duration) -> (Text, Style) {
  tally = row.tally
  match column {
    :language => (row.language, if tally.uncovered() > 0 { alarm } else { plain })
    :waiting => count(tally.waiting, plain)
    :longest => (
      wording.longest_wait(tally),
      if tally.longest_wait is some(wait) and wait > target { caution } else { plain },
    )
    :uncovered => count(tally.uncovered(), alarm)
    :on_duty => (
      "{tally.on_duty}",
      match tally.on_duty {
        0 => alarm
        1 => caution
        else => plain
      },
    )
    :places if row.wanted == 0 => (wording.no_value, muted)
    :places => ("{row.filled}/{row.wanted}", if row.has_empty_places() { caution } else { plain })
    :answered => count(tally.answered, plain)
    :abandoned => count(tally.abandoned, caution)
    :prompt => (wording.prompt_share(tally), plain)
  }
}

fn count(number: Int, style: Style) -> (Text, Style) {
  ("{number}", if number == 0 { muted } else { style })
}

fn lost_calls(app: App) {
  lost = app.board.calls.count_lost(app.now)
  if lost > 0 {
    ui.label("{lost.with_noun("call", "calls")} set aside as lost", style: caution)
  }
}

fn feed_warnings(feed: Feed) {
  if feed.problem is some(problem) { ui.label("Can't read the feed: {problem}", style: alarm) }
  if feed.bad_lines > 0 {
    lines = feed.bad_lines.with_noun("bad line", "bad lines")
    ui.label("{lines} in the feed, last at {feed.last_complaint}", style: caution)
  }
}

fn notice(edit app: App) {
  shown = app.notice else return
  message = shown.message()
  ui.label(message, style: caution)
  if ui.after(message, notice_time) { app.notice = none }
}
