// The colors and small widgets that the screens share.
import extra/term_ui as ui
import extra/tui { Style }

pub const gold = Style { color: :yellow, bold: true }
pub const pink = Style { color: :numbered(211), bold: true }
pub const faint = Style { dim: true }

pub const pig_portrait = """
     ,.------------.,/\\__/\\
   @/                 o  o \\
    |                 (oo) |
     \\                .__./
      | |"| |------| |"| |
      '-' '-'      '-' '-'
  """

// Centers a picture as one block, so that its rows stay in line.
pub fn picture(art: Str, style: Style) {
  ui.row(() => {
    ui.spacer()
    ui.column(width: :fit, () => {
      for line in art.lines() { ui.label(line, style: style) }
    })

    ui.spacer()
  })
}

// A page of prose under a heading. It scrolls if the terminal is too small for it.
pub fn page(heading: Str, children: fn()) {
  ui.scroll(heading, () => ui.column(gap: 1, padding: (3, 1), () => {
    ui.label(heading, style: gold, align: :center)
    children()
  }))
}

pub fn is_going_on(help: Str) -> Bool {
  ui.is_pressed(:enter, help: help) or ui.is_pressed(:char(' '))
}
