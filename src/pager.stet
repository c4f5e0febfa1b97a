// Text that has to be read out in full, shown a page at a time if there's no room for it.
import bytes { encode_to, try_decode }
import extra/term_ui as ui
import extra/tui { Run, Style }

pub type Paragraph = List<Run>

// Fits in `rows` rows, though it needs at least two. It opens with the paragraph at `focus` in
// view, and does so again whenever its name or its focus changes.
pub fn show(name: Str, paragraphs: [Paragraph], focus: Size, columns: Size, rows: Size) {
  wrapped = paragraphs.map(paragraph => tui.wrap(paragraph, columns))
  lines = wrapped.flat_map(its_lines => copy its_lines)
  if lines.size <= max(rows, 2) { return draw(lines) }

  page = max(rows - 1, 1)
  above_focus = wrapped[..focus].sum(its_lines => its_lines.size)
  start = above_focus - max(page - wrapped[focus].size, 0)
  ui.with_state("pager", "{name} {focus}", start, try_decode<Int>, encode_to<Int>, (edit first) => {
    if ui.is_pressed(:char('n'), mods: :ctrl) { first += page }
    if ui.is_pressed(:char('p'), mods: :ctrl) { first -= page }
    first = first.clamp(0, lines.size - page)

    draw(lines[first..first + page])
    ui.label(
      "^N more  ^P back  (lines {first + 1} to {first + page} of {lines.size})",
      style: Style { color: :cyan, bold: true },
    )
  })
}

fn draw(lines: [List<Run>]) {
  for line in lines { ui.styled_text(line) }
}
