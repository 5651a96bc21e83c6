import extra/tui
import ./helpers { sample_review }
import ./review { Review }

fn screen_of(review: Review, keys: Str, size: (Int, Int) = (120, 30)) -> tui.Frame {
  var app = App(review), session = ui.Session.new(size)
  session.send_keys(keys)
  session.render((edit provider) => with ui.View = edit provider { show(edit app) })
}

test "j, k and the arrows move by a passage" {
  (keys, number) = each(("", 1), ("k", 1), ("jjk", 2), ("\x1b[B\x1b[B\x1b[B\x1b[A", 3))
  expect screen_of(sample_review(), keys).text().contains("passage {number} of 36")
}
