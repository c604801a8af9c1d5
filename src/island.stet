// Draws the journey so far: a title, the island seen from the sea, and the trail across it.
import extra/tui { Frame, Run, Style }
import ./climb { Stage }
import ./ink { faint, gold, run, strong }
import ./journey { max_lanterns }
import ./places
import ./stakes { Crossing, Progress, Stakes, count_stars }

// `elevation` is a percentage of the picture's height, and `growth` repeats along the ground.
data Scenery { elevation: Int, ground: u8, growth: Str }

table scenery(stage: Stage) -> Scenery {
  :landing   => Scenery { elevation: 14, ground: 222, growth: "  Y   " }
  :dunes     => Scenery { elevation: 30, ground: 179, growth: "    . " }
  :mangroves => Scenery { elevation: 18, ground: 65, growth: "ψ ψψ " }
  :jungle    => Scenery { elevation: 44, ground: 28, growth: "♣♣♠♣ ♠" }
  :falls     => Scenery { elevation: 62, ground: 37, growth: "♣  ≈≈ " }
  :ruins     => Scenery { elevation: 66, ground: 144, growth: " ΠΠ ı " }
  :crater    => Scenery { elevation: 100, ground: 130, growth: "  § " }
  :ridge     => Scenery { elevation: 84, ground: 250, growth: " ^  " }
  :cliffs    => Scenery { elevation: 58, ground: 102, growth: "   v " }
}

const sea = Style { color: :blue }
const sea_width = 4
const max_hill_rows = 11

// The island is the same number of columns for each stage, with sea on both sides.
data Span { shore: Int, stage_width: Int }

fn Span.center(self, stage: Stage) -> Int { @shore + Int(stage) * @stage_width + @stage_width / 2 }

fn Span.far_shore(self) -> Int { @shore + Stage.all.size * @stage_width }

// Fills the first `rows` rows, of which there have to be at least two.
pub fn draw(edit frame: Frame, here: Stage, stakes: Stakes, left: Int, width: Int, rows: Int) {
  draw_title(edit frame, here, stakes, left, width)
  stage_width = (width - 2 * sea_width) / Stage.all.size
  span = Span { shore: left + (width - stage_width * Stage.all.size) / 2, stage_width }
  draw_hills(edit frame, here, span, rows - 2, min(rows - 2, max_hill_rows))
  draw_trail(edit frame, here, stakes, span, rows - 1)
}

fn draw_title(edit frame: Frame, stage: Stage, stakes: Stakes, left: Int, width: Int) {
  title = run(places.place(stage).title, strong)
  frame.put_row(left + 1, 0, [title, run("  fork {Int(stage) + 1} of {Stage.all.size}", faint)])
  status = match stakes {
    :journey(progress) => stars_and_lanterns(progress)
    :practice => [run("Practice", gold)]
  }

  frame.put_row(left + width - 1 - tui.row_width(status), 0, status)
}

fn stars_and_lanterns(progress: Progress) -> List<Run> {
  [
    run("Stars ", faint),
    run("{count_stars(progress.crossings)}", gold),
    run("   Lanterns ", faint),
    run("●".repeat(progress.lanterns), gold),
    run("○".repeat(max_lanterns - progress.lanterns), faint),
  ]
}

// The ground slopes evenly from the middle of one stage to the next, and ends in a cliff.
fn elevation_at(span: Span, column: Int) -> Int {
  from_first = column - span.center(:landing)
  before = from_first.floor_div(span.stage_width)
  along = from_first.floor_mod(span.stage_width)
  low = if before < 0 { -8 } else { scenery(Stage.all[before]).elevation }
  high = if Stage.all.get(before + 1) is some(next) { scenery(next).elevation } else { low - 16 }
  low + (high - low) * along / span.stage_width
}

fn draw_hills(edit frame: Frame, here: Stage, span: Span, base: Int, rows: Int) {
  if rows < 1 { return }
  blocks = "▁▂▃▄▅▆▇█".char_list()
  frame.put(0, base, "~".repeat(frame.columns), sea)

  // If there's room, the top row is kept for what stands on the peak.
  has_sky = rows >= 3
  full_eighths = 8 * if has_sky { rows - 1 } else { rows }
  for column in span.shore..span.far_shore() {
    stage = Stage.all[(column - span.shore) / span.stage_width]
    land = scenery(stage)
    style = Style { color: :numbered(land.ground) }
    eighths = max(1, elevation_at(span, column) * full_eighths / 100)
    height = eighths.ceil_div(8)
    for level in 0..height {
      frame.put(column, base - level, "{blocks[min(eighths - 8 * level, 8) - 1]}", style)
    }

    if not has_sky { continue }
    growth = land.growth.char_list()
    if column == span.center(here) {
      frame.put(column, base - height, "@", strong)
    } else if (eighths - 1) % 8 >= 3 {
      // Anything on a thinner block would seem to float.
      frame.put(column, base - height, "{growth[column % growth.size]}", style)
    }
  }

  frame.put(span.far_shore() + 1, base, `\_/`, strong)
  if rows >= 2 { frame.put(span.far_shore() + 2, base - 1, "|>", strong) }
}

table milestone(crossing: Crossing) -> (Str, Style) {
  :reasoned => ("★", gold)
  :nudged   => ("☆", ink.plain)
  :lucky    => ("●", ink.plain)
}

fn draw_trail(edit frame: Frame, here: Stage, stakes: Stakes, span: Span, row: Int) {
  for stage in Stage.all {
    column = span.center(stage)
    crossing = if stakes is :journey(progress) { progress.crossings.get(Int(stage)) } else { none }
    (mark, style) = if crossing is some(how) {
      milestone(how)
    } else if stage == here {
      ("@", strong)
    } else {
      ("○", faint)
    }

    length = if stage.next() is none { span.far_shore() - column } else { span.stage_width - 1 }
    onward = if crossing is none { run("┄".repeat(length), faint) } else { run("─".repeat(length)) }
    frame.put_row(column, row, [run(mark, style), onward])
  }

  frame.put(span.far_shore() + 1, row, "⌂", gold)
}
