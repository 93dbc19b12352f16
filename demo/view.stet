// Draws the board where the package says, and passes on the user's input.
import draglists { Placement, Rect }
import extra/term_ui as ui
import extra/tui { Frame, Style }
import ./app { App, frame_time, lane_titles }

const help = "Drag cards, or use arrows and Enter. Click/Space selects. Esc cancels. q quits."

pub fn show(edit app: App) {
  ui.on_event(event => app.take_input(event))
  if ui.is_pressed(:char('q')) { ui.quit() }
  if app.board.is_dragging() and ui.every("frame", frame_time) { app.tick() }
  ui.canvas((edit screen) => draw(app, edit screen))
}

fn draw(app: App, edit screen: Frame) {
  board = app.board
  for at, lane in board.lanes {
    frame = board.frame(at)
    count = if lane.capacity is some(limit) {
      "{lane.items.size}/{limit}"
    } else {
      "{lane.items.size}"
    }

    kind = if lane.is_queue { ", a queue" } else { "" }
    screen.put(frame.x, frame.y - 2, "{lane_titles[at]}{kind} ({count})", Style { bold: true })
    screen.put(frame.x, frame.y - 1, "═".repeat(frame.width), Style { dim: true })
  }

  if board.slot() is some(slot) and board.gap() is some(gap) {
    rows = List.filled(gap.height, "░".repeat(gap.width))
    put_rows(edit screen, rows, gap, board.frame(slot.lane), Style { color: :cyan, dim: true })
  }

  // The dragged cards go on top, and aren't clipped to a lane.
  whole_screen = Rect { x: 0, y: 0, width: screen.columns, height: screen.rows }
  for card in board.placements().sorted_by(card => card.is_dragged) {
    // A terminal has no room to fan a pile out, so only its top card shows.
    if card.depth is some(depth) and depth > 0 { continue }
    clip = if card.is_dragged { whole_screen } else { board.frame(card.lane) }
    is_marked = card.is_dragged or app.selection.has(card.key)
    style = Style { color: if is_marked { :cyan } else { :usual }, bold: card.key == app.focus }
    put_rows(edit screen, card_rows(card, app), card.rect, clip, style)
  }

  if board.slot() is some(slot) and board.gap() is some(gap) {
    mark_hidden_gap(edit screen, gap, board.frame(slot.lane))
  }

  screen.put(0, 22, app.notice, Style { color: :yellow })
  screen.put(0, 23, help, Style { dim: true })
}

// Points to a gap that's wholly beyond an edge of its lane's frame, from just outside that edge.
fn mark_hidden_gap(edit screen: Frame, gap: Rect, frame: Rect) {
  (column, foot) = (frame.x + frame.width / 2 - 2, frame.y + frame.height)
  style = Style { color: :cyan, bold: true }
  if gap.y + gap.height <= frame.y { screen.put(column, frame.y - 1, " ▲▲ ", style) }
  if gap.y >= foot { screen.put(column, foot, " ▼▼ ", style) }
}

fn card_rows(card: Placement<Text>, app: App) -> List<Text> {
  inner = card.rect.width - 2
  mark = if app.selection.has(card.key) { "*" } else { "─" }
  side = if card.key == app.focus { "┃" } else { "│" }
  badge = if card.depth == 0 and app.board.pile_size() is some(count) {
    " {count} cards "
  } else {
    ""
  }

  var rows: List<Text> = ["╭{badge}{"─".repeat(inner - 1 - badge.size)}{mark}╮"]
  for line in card.key.lines() { rows.push("{side}{line.pad_end(inner)}{side}") }
  rows.push("╰{"─".repeat(inner)}╯")
  rows
}

fn put_rows(edit screen: Frame, rows: [Text], rect: Rect, clip: Rect, style: Style) {
  for at, row in rows {
    if clip.y <= rect.y + at < clip.y + clip.height { screen.put(rect.x, rect.y + at, row, style) }
  }
}
