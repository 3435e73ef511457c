// The memo on the screen, with its chart in color.
import extra/term_ui as ui
import extra/tui { Color, Style }
import ./game { Game }
import ./memo
import ./widgets { faint, run }

pub fn show(game: Game) {
  ui.scroll("memo", () => ui.column(padding: (1, 0), () => {
    for line in memo.lines(game) { show_line(line) }
  }))

  ui.label("↑ ↓ scroll ", style: faint, align: :right)
}

fn show_line(line: memo.Line) {
  match line {
    :heading(words) => ui.label(words, style: Style { color: :cyan, bold: true })
    :plain(words) => ui.label(words)
    :chart_row(label, cells) => {
      runs = cells.char_list().map(cell => run("{cell}", Style { color: color_of(cell) }))
      ui.styled_text([run(label)] + runs, wraps: false)
    }
  }
}

table color_of(symbol: Char) -> Color {
  'B'  => :green
  'D'  => :yellow
  'U'  => :magenta
  'F'  => :red
  else => :usual
}
