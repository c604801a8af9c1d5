import ./climb { Stage }
import ./fork { Fork }
import ./guides { Pattern }
import ./people { Party }

test "nothing runs into its neighbor on the narrowest screen" (party: Party, stage: Stage) {
  names = Names { stage, party }
  main_width = min_columns - margin_width
  fork = Fork { guide_count: stage.guides, route_count: stage.routes, posted: Pattern.all[..] }
  expect fork.questions().all(question => 4 + names.question(question).size < answer_column)
  expect Pattern.all.all(pattern => 12 + pattern.rule.size <= main_width)
  for guide in Guide.all {
    person = party.person(guide)
    for saying in [
      person.greeting,
      person.yeses[0],
      person.yeses[1],
      person.noes[0],
      person.noes[1],
    ] {
      expect 1 + tui.row_width(quote(names, guide, saying)) <= main_width
    }
  }

  // The island needs two rows.
  visit = Visit {
    fork: Fork { ..fork, posted: Pattern.all[..stage.posted] },
    allowance: stage.allowance(),
    heard: [],
  }

  expect lay_out(Frame.new((min_columns, min_rows)), visit).horizon >= 2
}
