// A list of agents, requests or languages, whose selection never moves to another by itself.
import extra/term_ui as ui
import ./events { Name }

// It's a name and not a row, so that a key acts on the same agent when a list shifts. A list is
// `unused` until it has had a row.
pub type Selection = unused | of(Name) | nothing

// A list starts on its first row, but once the selected name has left, nothing is selected.
pub fn Selection.follow(edit self, names: [Name]) {
  claim if self is :of(name) {
    names.has(name) and (old self == self or old self == :unused)
  }

  claim if old self is :of(name) and names.has(name) { self == old self }

  match self {
    :unused => if names.first() is some(first) { self = :of(first) }
    :of(name) => if not names.has(name) { self = :nothing }
    :nothing => {}
  }
}

// Draws a row for each name, and returns the one that's selected after the user's input, if any.
pub fn Selection.list(self, id: Str, names: [Name], item: fn(Size)) -> Size? {
  if self is :of(name) and names.find(name) is some(row) {
    return ui.list(id, names.size, row, i => item(i))
  }

  // `ui.list` always selects a row. This one has the same id, so it keeps the focus.
  var chosen: Size? = none
  has_focus = ui.has_focus(id)
  ui.intercept_keys(event => {
    is_move = event is :key(:up | :down | :home | :end | :page_up | :page_down, _)
    if not (is_move and has_focus) or names.is_empty() { return false }
    chosen = 0
    true
  })

  ui.scroll_list(id, names.size, i => {
    item(i)
    if ui.is_clicked() { chosen = i }
  })

  chosen
}
