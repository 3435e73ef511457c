// The styles and small pieces that the screens share.
import extra/term_ui as ui
import extra/tui { Run, Style }
import ./cases { Case, Count }
import ./guests { Stars }

pub const strong = Style { bold: true }
pub const faint = Style { dim: true }
pub const speech = Style { italic: true, color: :cyan }
pub const good = Style { color: :green }
pub const bad = Style { color: :red }
pub const gold = Style { color: :yellow }

pub fn run(text: Str, style: Style = Style {}) -> Run { Run { text, style } }

pub fn star_run(stars: Stars) -> Run { run("★".repeat(stars) + "☆".repeat(5 - stars), gold) }

// One count of a case, such as "●●●○○   Serious".
pub fn meter(case: Case, count: Count) -> Text {
  level = case.level(count)
  dots = "●".repeat(level) + "○".repeat(count.levels - level)
  "{dots.pad_end(8)}{case.describe(count)}"
}

// A row about a case, with its title padded so that the rows line up.
pub fn case_row(title: Str, words: Str, style: Style = Style {}) {
  ui.label(title.pad_end(16) + words, style: style)
}

pub fn case_rows(case: Case) {
  for count in Count.all { case_row(count.title, meter(case, count)) }
}
