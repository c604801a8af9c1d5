// Draws a fork: the guides, the signpost, the posted patterns, the transcript, the notebook and the
// question that's being put together.
import extra/tui { Frame, Run, Style }
import ./desk { Desk }
import ./draft { Choice, Draft }
import ./fork { Visit }
import ./guides { Guide, other_times }
import ./ink { faint, gold, plain, run, strong }
import ./island
import ./notebook { Cell, Mark, Notebook }
import ./places
import ./play { Sight }
import ./stakes { Stakes }
import ./words { Names }

pub const min_columns = 80
pub const min_rows = 24

const max_width = 112
const margin_width = 16
const guide_width = 11
const signpost_width = 20

// Wide enough for the longest question and its number.
const answer_column = 51

// Where each part begins. The sheet is centered on a wide screen.
data Layout {
  left: Int,
  margin: Int,
  right: Int,
  horizon: Int,  // The first row below the island.
  scene: Int,
  posted: Int,
  transcript: Int,
  prompt: Int,
}

// There's no room to give each rule a second row, so the rules that need one share a footnote.
fn has_footnote(visit: Visit) -> Bool { visit.fork.posted.any(it => it.has_other_times()) }

// The parts are stacked from the bottom up, with a gap between them if there's room.
fn lay_out(frame: Frame, visit: Visit) -> Layout {
  width = min(frame.columns, max_width)
  left = (frame.columns - width) / 2
  gap = if frame.rows >= 30 { 1 } else { 0 }
  prompt = frame.rows - 5
  transcript = prompt - gap - 1 - visit.allowance
  footnote_rows = if has_footnote(visit) { 1 } else { 0 }
  posted = transcript - gap - 1 - visit.fork.posted.size - footnote_rows
  scene = posted - gap - 5
  right = left + width
  Layout {
    left,
    margin: right - margin_width,
    right,
    horizon: scene - gap,
    scene,
    posted,
    transcript,
    prompt,
  }
}

pub fn draw(edit frame: Frame, sight: Sight) {
  visit = sight.visit
  names = sight.names
  layout = lay_out(frame, visit)
  width = layout.right - layout.left
  island.draw(edit frame, names.stage, sight.stakes, layout.left, width, layout.horizon)
  draw_guides(edit frame, layout, visit, names, sight.desk.draft)
  frame.put_row(layout.left + 1, layout.scene + 4, speech(visit, names, sight.desk.draft))
  draw_signpost(edit frame, layout, visit, names, sight.desk.draft)
  draw_posted(edit frame, layout, visit)
  draw_transcript(edit frame, layout, visit, names)
  draw_notebook(edit frame, layout, visit, sight.desk.notebook)
  draw_divider(edit frame, layout, sight.warning)
  draw_prompt(edit frame, layout, visit, names, sight.desk)
  draw_key_help(edit frame, layout, sight.stakes)
}

fn draw_heading(edit frame: Frame, layout: Layout, row: Int, title: [Run]) {
  frame.put(layout.left, row, "─".repeat(layout.right - layout.left), faint)
  frame.put(layout.left + 1, row, " ".repeat(tui.row_width(title)), plain)
  frame.put_row(layout.left + 1, row, title)
}

fn draw_guides(edit frame: Frame, layout: Layout, visit: Visit, names: Names, draft: Draft) {
  for seat, guide in visit.fork.guides() {
    person = names.party.person(guide)
    column = layout.left + 1 + seat * guide_width
    is_listening = draft.listener() == guide
    style = Style { ..ink.of_guide(guide), bold: is_listening }
    for row, line in person.portrait { frame.put(column, layout.scene + row, line, style) }
    name = run(person.name, Style { ..style, reverse: is_listening })
    frame.put_row(column, layout.scene + 3, [run("{guide.name} ", gold), name])
  }
}

// The last thing that a guide said, or the greeting of one who's being addressed for the first
// time.
fn speech(visit: Visit, names: Names, draft: Draft) -> List<Run> {
  if draft.listener() is some(guide) and not visit.heard.any(line => line.question.to == guide) {
    return quote(names, guide, names.party.person(guide).greeting)
  }

  latest = visit.heard.last() else return [run("The guides look you up and down.", faint)]
  speaker = latest.question.to
  quote(names, speaker, names.party.person(speaker).phrase(latest.said, visit.heard.size - 1))
}

fn quote(names: Names, guide: Guide, saying: Str) -> List<Run> {
  person = names.party.person(guide)
  speaker = run("{person.name}, {person.trade}: ", ink.of_guide(guide))
  [speaker, run("“{saying}”", Style { italic: true })]
}

fn draw_signpost(edit frame: Frame, layout: Layout, visit: Visit, names: Names, draft: Draft) {
  for route in visit.fork.routes() {
    branch = if route == 0 {
      "  ╭─"
    } else if route < visit.fork.route_count - 1 {
      if route == 1 { "──┼─" } else { "  ├─" }
    } else {
      if route == 1 { "──┴─" } else { "  ╰─" }
    }

    style = Style { bold: true, reverse: draft == :facing(route) }
    name = run(places.route_name(names.stage, route), style)
    row: List<Run> = [run(branch), run(" {route + 1} ", gold), name]
    frame.put_row(layout.margin - signpost_width + 1, layout.scene + route, row)
  }
}

fn draw_posted(edit frame: Frame, layout: Layout, visit: Visit) {
  has_spare = visit.fork.posted.size > visit.fork.guide_count
  note = if has_spare { "a different one each, with one left over" } else { "a different one each" }
  draw_heading(edit frame, layout, layout.posted, [run(" Patterns", strong), run(": {note} ")])
  for at, pattern in visit.fork.posted {
    title = pattern.title + if pattern.has_other_times() { "*" } else { "" }
    row: List<Run> = [run("{pattern.key} ", gold), run(title.pad_end(9), strong), run(pattern.rule)]
    frame.put_row(layout.left + 1, layout.posted + 1 + at, row)
  }

  if has_footnote(visit) {
    footnote: List<Run> = [run("* ".pad_start(11), strong), run(other_times)]
    frame.put_row(layout.left + 1, layout.posted + 1 + visit.fork.posted.size, footnote)
  }
}

fn draw_transcript(edit frame: Frame, layout: Layout, visit: Visit, names: Names) {
  left = visit.questions_left()
  count = run(
    ": {left.with_noun("question", "questions")} left ",
    if left == 0 { ink.bad } else { plain },
  )
  draw_heading(edit frame, layout, layout.transcript, [run(" Transcript", strong), count])
  for at in 0..visit.allowance {
    row = layout.transcript + 1 + at
    frame.put(layout.left + 1, row, "#{at + 1}", faint)
    exchange = visit.heard.get(at) else continue
    speaker = exchange.question.to
    frame.put(layout.left + 4, row, names.question(exchange.question), ink.of_guide(speaker))
    if layout.right - layout.left == max_width {
      phrase = names.party.person(speaker).phrase(exchange.said, at)
      frame.put(layout.left + answer_column, row, phrase, plain)
    }

    frame.put(layout.left + answer_column, row, words.answer(exchange.said), strong)
  }
}

table glyph(mark: Mark) -> (Str, Style) {
  :blank => ("·", faint)
  :yes   => ("✓", ink.good)
  :no    => ("✗", ink.bad)
  :maybe => ("?", gold)
}

table caption(cell: Cell, mark: Mark) -> Str {
  :route(_)  | :yes => "safe"
  :route(_)  | :no  => "unsafe"
  :answer(_) | :yes => "true"
  :answer(_) | :no  => "a lie"
  _          | _    => ""
}

fn box(notebook: Notebook, visit: Visit, cell: Cell) -> List<Run> {
  mark = notebook.mark(cell)
  (symbol, style) = glyph(mark)
  (open, close) = if notebook.cursor(visit) == cell { ("[", "]") } else { (" ", " ") }
  [run(open, gold), run(symbol, style), run(close, gold), run(caption(cell, mark), faint)]
}

// The notebook is the right margin, so each mark is level with the line that it's about.
fn draw_notebook(edit frame: Frame, layout: Layout, visit: Visit, notebook: Notebook) {
  for row in layout.scene..layout.prompt {
    is_heading = row == layout.posted or row == layout.transcript
    frame.put(layout.margin, row, if is_heading { "┼" } else { "│" }, faint)
  }

  column = layout.margin + 2
  frame.put(column + 1, layout.scene + 4, "Notebook", strong)
  for route in visit.fork.routes() {
    frame.put_row(column, layout.scene + route, box(notebook, visit, :route(route)))
  }

  for seat, guide in visit.fork.guides() {
    initial = " {guide.name.upper_ascii()} "
    frame.put(column + 3 * seat, layout.posted, initial, ink.of_guide(guide))
    for at, pattern in visit.fork.posted {
      row = layout.posted + 1 + at
      frame.put_row(column + 3 * seat, row, box(notebook, visit, :role(guide, pattern)))
    }
  }

  for at in 0..visit.heard.size {
    frame.put_row(column, layout.transcript + 1 + at, box(notebook, visit, :answer(at)))
  }
}

fn prompt(visit: Visit, names: Names, draft: Draft) -> Text {
  match draft {
    :empty if visit.questions_left() == 0 => "The guides will say no more. Time to choose."
    :empty => "Whom will you ask?"
    :addressed(to) => "“{names.guide(to)}, …”  Ask if a path is safe, or ask about another guide."
    :about(to, other) => {
      subject = names.guide(other)
      "“{names.guide(to)}, …”  Ask if {subject} would call a path safe, or follows a pattern."
    }
    :ready(question) => "“{names.question(question)}”"
    :leaving => "Which path will you take?"
    :facing(route) => "Take {names.route(route)}? There's no turning back."
  }
}

fn option(names: Names, choice: Choice) -> List<Run> {
  meaning: Text = match choice {
    :guide(guide) => names.guide(guide)
    :route(route) => places.route_name(names.stage, route)
    :pattern(pattern) => pattern.title
    :leave => "go: choose a path"
  }

  ink.key("{choice.key()}", meaning)
}

// The line above the prompt, which is where a warning goes.
fn draw_divider(edit frame: Frame, layout: Layout, warning: Text?) {
  draw_heading(edit frame, layout, layout.prompt, [])
  frame.put(layout.margin, layout.prompt, "┴", faint)
  if warning is some(text) { frame.put(layout.left, layout.prompt, " {text} ", ink.bad) }
}

fn draw_prompt(edit frame: Frame, layout: Layout, visit: Visit, names: Names, desk: Desk) {
  draft = desk.draft
  message = desk.notice else prompt(visit, names, draft)
  frame.put(layout.left + 1, layout.prompt + 1, message, strong)

  // Paths have a row of their own, since they and the patterns don't always fit on one.
  var routes = List<Run>(), others = List<Run>()
  for (choice, _) in draft.options(visit) {
    edit row = if choice is :route(_) { routes } else { others }
    row += option(names, choice)
  }

  if draft is :ready(_) { others += ink.key("Enter", "ask") }
  if draft is :facing(_) { others += ink.key("Enter", "walk") }
  if draft != :empty { others += ink.key("Backspace", "undo") }
  frame.put_row(layout.left + 3, layout.prompt + 2, routes)
  frame.put_row(layout.left + 3, layout.prompt + if routes.is_empty() { 2 } else { 3 }, others)
}

fn draw_key_help(edit frame: Frame, layout: Layout, stakes: Stakes) {
  price = if stakes is :practice { "unproved" } else { "no star" }
  keys = "Notebook: arrows, Space marks, x crosses   n nudge ({price})   ? help   q quit"
  frame.put(layout.left + 1, layout.prompt + 4, keys, faint)

  // That row fills the narrowest screen, so one more key goes just above the end of it.
  camp_key = "Tab camp"
  frame.put(layout.left + min_columns - 1 - camp_key.size, layout.prompt + 3, camp_key, faint)
}
