// Draws the texts side by side. Each passage starts on the same row in every pane, and everything
// is placed from the current one, so the panes can't drift apart.
import extra/tui { Frame, Run, Style }
import ./app { App, Direction }
import ./board { Board }
import ./document { Document }
import ./pane_text { PaneLine }
import ./styles { muted }

const header_rows = 2

// The last column of the divider is left for the bar beside the chosen spot.
const divider = " │"
const divider_width = 3

// `rows` is the room for text, and `gutter` the width of the passages' numbers.
pub data Layout { rows: Size, gutter: Size, pane_width: Size, pane_count: Size }

pub fn Layout.new(app: App, columns: Size, rows: Size) -> Layout {
  gutter = "{app.board.review.passages.size}".size
  pane_count = app.board.review.translations.size + 1
  pane_width = max((columns - gutter) / pane_count - divider_width, 2)
  Layout { rows: max(rows - header_rows, 1), gutter, pane_width, pane_count }
}

fn Layout.left_edge(self, pane: Size) -> Int {
  @gutter + divider_width + pane * (@pane_width + divider_width)
}

fn Layout.lines_by_pane(self, board: Board, passage: Size) -> List<List<PaneLine>> {
  List.filled_by(@pane_count, pane => if pane == 0 {
    pane_text.of_original(board.review, passage, @pane_width)
  } else {
    pane_text.of_translation(board, pane - 1, passage, @pane_width)
  })
}

fn Layout.height(self, board: Board, passage: Size) -> Size {
  @lines_by_pane(board, passage).map(lines => lines.size).max() else panic("there are no panes")
}

// The rows from the top of a passage to the top of the next. A blank one comes before a paragraph.
fn Layout.stride(self, board: Board, passage: Size) -> Int {
  has_gap = passage + 1 < board.review.passages.size and board.review.starts_paragraph(passage + 1)
  @height(board, passage) + if has_gap { 1 } else { 0 }
}

// How many rows of the current passage are above the screen, and how many are below it.
fn Layout.hidden_rows(self, app: App) -> (Size, Size) {
  hidden = max(@height(app.board, app.current) - @rows, 0)
  above = min(app.scrolled_rows, hidden)  // The window may have grown.
  (above, hidden - above)
}

// The rows that always show from the top of the current passage down, so a page skips no text.
pub fn Layout.page_rows(self) -> Size { @rows - @rows / 3 }

// Scrolls through what's hidden of the current passage. If nothing is, moves by as many passages as
// fit in `distance` rows, and by at least one.
pub fn Layout.move(self, edit app: App, direction: Direction, distance: Size) {
  (above, below) = @hidden_rows(app)
  (step, hidden) = if direction is :forward { (1, below) } else { (-1, above) }
  if hidden > 0 {
    app.scrolled_rows = above + step * min(distance, hidden)
    return
  }

  start = app.current
  var moved = 0
  while 0 <= app.current + step < app.board.review.passages.size {
    moved += @stride(app.board, min(app.current, app.current + step))
    if moved > distance and app.current != start { return }
    app.go_to(app.current + step)
    if direction is :backward { app.scrolled_rows = @hidden_rows(app).1 }
  }
}

// Scrolls a passage that's taller than the screen far enough to show its chosen spot.
pub fn Layout.show_chosen(self, edit app: App) {
  lines = @lines_by_pane(app.board, app.current)[app.board.spots[app.chosen].translation + 1]
  first = lines.find_where(line => line.spot == app.chosen) else panic("the spot has no rows")
  last = lines.find_last_where(line => line.spot == app.chosen) else first
  app.scrolled_rows = (last + 1 - @rows).clamp(0, first)
}

pub fn draw(edit frame: Frame, app: App, layout: Layout) {
  var body = Frame((frame.columns, layout.rows))
  draw_passages(edit body, app, layout)
  frame.put_frame(0, header_rows, body)

  frame.put(0, 1, "─".repeat(frame.columns), muted)
  for pane in 0..layout.pane_count {
    left = layout.left_edge(pane)
    for row in 0..frame.rows {
      frame.put(left - divider_width, row, if row == 1 { "─┼─" } else { divider }, muted)
    }

    document = if pane == 0 {
      app.board.review.original
    } else {
      app.board.review.translations[pane - 1].document
    }

    frame.put_row(left, 0, heading(document, layout.pane_width))
  }

  (above, below) = layout.hidden_rows(app)
  if above > 0 {
    frame.put(layout.gutter, header_rows, "↑", Style { bold: true })
  }

  if below > 0 {
    frame.put(layout.gutter, frame.rows - 1, "↓", Style { bold: true })
  }
}

// The notation comes first, since a wrong one explains a screen of false alarms.
fn heading(document: Document, width: Size) -> List<Run> {
  language =
    tui.truncate("{document.language.tag} ({document.language.notation.example()})  ", width)
  name = tui.truncate(document.name, width - tui.display_width(language))
  [Run { text: language, style: Style { bold: true } }, Run { text: name, style: muted }]
}

fn draw_passages(edit frame: Frame, app: App, layout: Layout) {
  // The current passage sits a third of the way down, unless it needs more room than that leaves.
  spare_rows = layout.rows - layout.height(app.board, app.current)
  var passage = app.current, top = spare_rows.clamp(0, layout.rows / 3)
  while top > 0 and passage > 0 {
    passage -= 1
    top -= layout.stride(app.board, passage)
  }

  top = min(top, 0) - layout.hidden_rows(app).0
  while top < layout.rows and passage < app.board.review.passages.size {
    draw_passage(edit frame, app, layout, passage, top)
    top += layout.stride(app.board, passage)
    passage += 1
  }
}

// The current passage is lit in reverse video, which shows on any background and without colors.
fn draw_passage(edit frame: Frame, app: App, layout: Layout, passage: Size, top: Int) {
  is_current = passage == app.current
  frame.put(0, top, "{passage + 1}".pad_start(layout.gutter), Style {
    bold: is_current,
    dim: not is_current,
  })

  for pane, lines in layout.lines_by_pane(app.board, passage) {
    left = layout.left_edge(pane)
    for at, line in lines {
      is_lit = is_current and not line.is_note
      if is_lit {
        frame.put(left, top + at, " ".repeat(layout.pane_width), Style { reverse: true })
      }

      frame.put_row(left, top + at, line.runs.map(run => Run {
        ..run,
        style: Style { ..run.style, reverse: is_lit },
      }))

      if is_current and line.spot == app.chosen { draw_bar(edit frame, left - 1, top + at) }
    }
  }
}

// In a tall passage, an arrow at the edge points to what's hidden of the chosen spot.
fn draw_bar(edit frame: Frame, column: Int, row: Int) {
  symbol = if row < 0 { "↑" } else if row >= frame.rows { "↓" } else { "▌" }
  frame.put(column, row.clamp(0, frame.rows - 1), symbol, Style { color: :cyan, bold: true })
}
