// The colors and small widgets that the screens share.
import extra/term_ui as ui
import extra/tui { Style }

pub const gold = Style { color: :yellow, bold: true }
pub const pink = Style { color: :numbered(211), bold: true }
pub const lead = Style { color: :yellow }
pub const faint = Style { dim: true }

pub const pig_portrait = """
     ,.------------.,/\\__/\\
   @/                 o  o \\
    |                 (oo) |
     \\                .__./
      | |"| |------| |"| |
      '-' '-'      '-' '-'
  """

// Centers a picture as one block, so that its rows stay in line.
pub fn picture(art: Str, style: Style) {
  ui.row(() => {
    ui.spacer()
    ui.column(width: :fit, () => {
      for line in art.lines() { ui.label(line, style: style) }
    })

    ui.spacer()
  })
}

// A page of prose under a heading. It scrolls if the terminal is too small for it.
pub fn page(heading: Str, children: fn()) {
  ui.scroll(heading, () => ui.column(gap: 1, padding: (3, 1), () => {
    ui.label(heading, style: gold, align: :center)
    children()
  }))
}

// Only Enter is listed in the line of keys.
pub fn is_enter_or_space(help: Str) -> Bool {
  ui.is_pressed(:enter, help: help) or ui.is_pressed(:char(' '))
}

// A list of `items` that returns the selected one. It can't be empty.
pub fn choose<T: Copy + Equal>(name: Str, items: [T], selected: T, show: fn(T)) -> T {
  var at = ui.list(name, items.size, items.find(selected) else 0, i => show(items[i]))
  if (ui.is_pressed(:char('k')) or ui.is_pressed(:char('w'))) and at > 0 { at -= 1 }
  if (ui.is_pressed(:char('j')) or ui.is_pressed(:char('s'))) and at + 1 < items.size { at += 1 }
  items[at]
}
