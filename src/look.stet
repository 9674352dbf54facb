// The colors and small widgets that the screens share.
import extra/term_ui as ui
import extra/tui { Style }

pub const gold = Style { color: :yellow, bold: true }
pub const pink = Style { color: :numbered(211), bold: true }
pub const faint = Style { dim: true }

// Centers a picture as one block, so that its rows stay in line.
pub fn picture(art: Str, style: Style) {
  ui.row(() => {
    ui.spacer()
    ui.column(width: :fit, () => {
      for line in art.lines() { ui.label(line, style: style) }
    })

    ui.spacer()
  })
}

pub const pig_portrait = [
  `   ,.-----------.,/\__/\  `,
  ` @/                o  o \ `,
  `  |                (oo) | `,
  `   \               .__./  `,
  `    | |"| |-----| |"| |   `,
  `    '-' '-'     '-' '-'   `,
].join("\n")
