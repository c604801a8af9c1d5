// Screens of prose, which scroll if they have to.
import extra/term_ui as ui
import extra/tui { Run, Style }
import ./ink { run }

const max_width = 96

// A paragraph's later rows line up after its `lead`, which is a bullet or an indent.
data Paragraph { lead: Text, runs: List<Run> }

pub type Page { paragraphs: List<Paragraph> = [] }

pub fn Page.new() -> Page { Page {} }

pub fn Page.add(edit self, text: Str, style: Style = ink.plain) {
  @add_runs("", [run(text, style)])
}

pub fn Page.add_runs(edit self, lead: Str, take runs: List<Run>) {
  @paragraphs.push(Paragraph { lead, runs })
}

pub fn Page.add_bullet(edit self, text: Str) { @add_runs("  • ", [run(text)]) }

// Starts a paragraph after a blank row.
pub fn Page.begin(edit self, text: Str, style: Style = ink.plain) {
  @add("")
  @add(text, style)
}

// `name` keeps one page's scroll position apart from another's. A `warning` takes the place of the
// line above the keys.
pub fn Page.show(self, name: Str, take keys: List<Run>, warning: Text?) {
  ui.with_size((columns, _) => {
    ui.column(height: :fill, padding: (max(columns - max_width, 2) / 2, 0), () => {
      ui.scroll(name, () => for paragraph in @paragraphs { show_paragraph(paragraph) })
      if warning is some(text) { ui.label(text, style: ink.bad) } else { ui.separator() }
      ui.styled_text(keys + ink.key("↑↓", "scroll") + ink.key("q", "quit"), wraps: false)
    })
  })
}

fn show_paragraph(paragraph: Paragraph) {
  ui.row(() => {
    ui.label(paragraph.lead, width: :fixed(paragraph.lead.char_count()))
    ui.styled_text(paragraph.runs, width: :fill)
  })
}

pub fn Page.text(self) -> Text {
  @paragraphs.map(it => it.lead + it.runs.map(part => part.text).join("")).join("\n")
}
