// What the screen shows, and what each key does.
import unicode
import extra/term_ui as ui
import extra/tui { Style }
import ./app { App, Direction, Target }
import ./overview
import ./panes { Layout }
import ./sources { Sources }
import ./styles { muted }

const jump_keys: List<(Char, Char, Target)> = [
  ('n', 'N', :anything),
  ('f', 'F', :figures),
  ('o', 'O', :no_partner),
  ('w', 'W', :weak_match),
  ('v', 'V', :judged),
]

const help = """
  j  k      next or previous passage (or ↓ ↑)
  Space  b  next or previous page (or PgDn PgUp)
  g  G      first or last passage (or Home End)
  Tab       choose its next spot ▌, which is a group or a run of − or +

  Jump to the next or previous open spot (it has a finding, no verdict)
  n  N      finding of any kind
  f  F      ≠ figures that differ
  o  O      − omitted or + added passage
  w  W      ~ weak match
  v  V      …or to a spot with a verdict

  Judge the chosen spot, with --verdicts FILE (--list prints the errors)
  c         ✓ call it fine
  C         ✓ call it fine, and others with the same ≠ note
  e         ! call it an error, with a remark (Enter saves, Esc cancels)
  u         remove its verdict
  ? is a recheck: an error whose text has changed. c, e or u settles it.
  The overview shows open findings before ?, ! and ✓, and then totals.

  r         reread the texts
  q         quit (press Esc to close this help)
  """

// This runs several times for each key, so it only changes the state inside a handler.
pub fn show(edit app: App, sources: Sources) {
  ui.with_size((columns, rows) => {
    layout = Layout(app, columns, rows)
    ui.canvas((edit frame) => panes.draw(edit frame, app, layout))
    if app.remark is none { handle_moves(edit app, layout) }
  })

  ui.canvas(
    height: :fixed(overview.height(app.board.review)),
    (edit frame) => overview.draw(edit frame, app),
  )
  if app.remark is not none and sources.verdicts is some(path) {
    return ask_for_remark(edit app, path)
  }

  show_status(app)
  handle_verdicts(edit app, sources.verdicts)
  if is_typed('r') { app.reread(sources) }
  if is_typed('q') { ui.quit() }
  if is_typed('?') { app.shows_help = true }
  if app.shows_help { show_help(edit app) }
}

fn show_help(edit app: App) {
  ui.dialog("help", "Keys", width: :fixed(76), () => {
    for line in help.lines() { ui.label(line) }
    if ui.is_pressed(:escape) or is_typed('?') or is_typed('q') { app.shows_help = false }
  })
}

fn handle_moves(edit app: App, layout: Layout) {
  if is_typed('j') or ui.is_pressed(:down) { layout.move(edit app, :forward, 1) }
  if is_typed('k') or ui.is_pressed(:up) { layout.move(edit app, :backward, 1) }

  page = layout.page_rows()
  if is_typed(' ') or ui.is_pressed(:page_down) { layout.move(edit app, :forward, page) }
  if is_typed('b') or ui.is_pressed(:page_up) { layout.move(edit app, :backward, page) }
  if is_typed('g') or ui.is_pressed(:home) { app.go_to(0) }
  if is_typed('G') or ui.is_pressed(:end) { app.go_to(app.board.review.passages.size - 1) }

  for (forward, backward, target) in jump_keys {
    if is_typed(forward) { jump(edit app, layout, target, :forward) }
    if is_typed(backward) { jump(edit app, layout, target, :backward) }
  }

  if ui.is_pressed(:tab) {
    app.choose_next()
    layout.show_chosen(edit app)
  }
}

fn jump(edit app: App, layout: Layout, target: Target, direction: Direction) {
  app.jump(target, direction)
  if app.failed_jump is none { layout.show_chosen(edit app) }
}

fn handle_verdicts(edit app: App, verdicts: Path?) {
  key = ['c', 'C', 'e', 'u'].first_where(is_typed) else return
  path = verdicts else {
    app.notice = "--verdicts FILE is needed to keep verdicts"
    return
  }

  match key {
    'c' => app.save(path, app.board.called_fine(app.chosen))
    'C' => app.clear_false_alarm(path)
    'e' => app.remark = app.board.spots[app.chosen].remarks()
    else => {
      change = app.board.cleared(app.chosen)
      if change.seen.is_empty() {
        app.notice = "This spot has no verdict"
      } else {
        app.save(path, change)
      }
    }
  }
}

fn ask_for_remark(edit app: App, path: Path) {
  ui.row(gap: 1, () => {
    ui.label("Remark:", style: Style { bold: true })
    edit typed = app.remark else return
    if ui.text_input("remark", edit typed, placeholder: "Enter saves, Esc cancels") {
      app.save(path, app.board.called_error(app.chosen, unicode.trim(typed)))
      app.remark = none
    }
  })

  if ui.is_pressed(:escape) { app.remark = none }
}

// A long message takes a second row, but no more, or it would crowd out the texts.
fn show_status(app: App) {
  ui.row(height: :at_most(2), gap: 2, () => {
    ui.label("passage {app.current + 1} of {app.board.review.passages.size}", style: Style {
      bold: true,
    })

    if app.notice is some(notice) {
      ui.text(notice, width: :fill)
    } else if app.failed_jump is some((target, direction)) {
      side = if direction is :forward { "after" } else { "before" }
      ui.text(
        "No {target.description} {side} this: {app.board.open_count()} open in all",
        width: :fill,
      )
    } else {
      ui.label(
        "n next  f figures  o no partner  w weak  ? help  q quit",
        style: muted,
        width: :fill,
      )
    }
  })
}

fn is_typed(c: Char) -> Bool { ui.is_pressed(:char(c)) }
