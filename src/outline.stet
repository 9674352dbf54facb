// Draws statements: as the rows of an outline, and as quotations.
import extra/term_ui as ui
import extra/tui { Run, Style }
import ./inquiry { Inquiry }
import ./judge { Finding }
import ./look
import ./notebook { Notebook }
import ./statements { Statement }

pub fn side_style(statement: Statement) -> Style {
  Style { color: if statement.helps_the_pig() { :green } else { :red } }
}

fn branch(statement: Statement) -> Text {
  script = statement.script
  if script.depth == 0 { return "" }
  "  ".repeat(script.depth - 1) + if script.is_denial { "↕ " } else { "└ " }
}

fn row(statement: Statement) -> List<Run> {
  [
    Run { text: branch(statement), style: look.faint },
    Run { text: "{statement.speaker.called}: ", style: Style { bold: statement.is_accusation } },
    Run {
      text: statement.script.gist,
      style: Style { ..side_style(statement), bold: statement.is_accusation },
    },
  ]
}

// A lead shows who speaks, and not what they say.
pub fn notebook_row(inquiry: Inquiry, id: Size) -> List<Run> {
  statement = inquiry.case.statements[id]
  if inquiry.notebook.heard.has(id) { return row(statement) }
  [
    Run { text: branch(statement), style: look.faint },
    Run { text: "{statement.speaker.called} has something to say", style: look.lead },
  ]
}

// Goes before a row. It's blank if the judge hasn't ruled.
pub table mark(finding: Finding?) -> Run {
  some(:accepted(_))    => Run { text: "✓ ", style: Style { bold: true } }
  some(:defeated(_, _)) => Run { text: "✗ ", style: Style { bold: true } }
  some(:unresolved)     => Run { text: "? ", style: look.gold }
  none                  => Run { text: "  " }
}

// Draws a statement's row on one line, with the judge's mark, after anything that's in the margin.
pub fn marked_line(statement: Statement, finding: Finding?, margin: [Run] = []) {
  ui.styled_text(margin + [mark(finding)] + row(statement), wraps: false)
}

// The remark beside a claim that may have challenges which aren't in the notebook yet.
pub fn hint(notebook: Notebook, id: Size) -> Str {
  if notebook.heard.has(id) and not notebook.is_closed(id) { "worth asking" } else { "" }
}

// One line, with a remark at its right end.
pub fn line(take runs: List<Run>, remark: Str) {
  ui.row(gap: 1, () => {
    ui.styled_text(runs, wraps: false, width: :fill)
    ui.label(remark, style: look.faint)
  })
}

pub fn quotation(statement: Statement) {
  ui.text("“{statement.script.words}”", style: side_style(statement))
}

// There are no gaps between these, so that the most that anyone knows fits on one screen.
pub fn quotations(statements: [Statement], ids: [Size], notebook: Notebook) {
  // A page has to say when someone is silent, or it looks as if their words were lost.
  proved require not ids.is_empty()

  ui.column(() => {
    for id in ids {
      ui.styled_text([
        Run { text: "{bearing(statements, id)}: ", style: look.faint },
        Run { text: if notebook.heard.has(id) { "" } else { "(news to you!)" }, style: look.gold },
      ])
      quotation(statements[id])
    }
  })
}

// Says what the statement is aimed at.
fn bearing(statements: [Statement], id: Size) -> Text {
  script = statements[id].script
  target = script.answers else return "An accusation about {script.subject}"
  "About {script.subject}, against {statements[target].speaker.called}"
}
