// Puts questions and guesses into English.
import ./climb { Stage }
import ./guides { Guide, Pattern, Question, Route }
import ./people { Party }
import ./places

// What the paths and the guides at a fork are called.
pub data Names { stage: Stage, party: Party }

pub fn Names.guide(self, guide: Guide) -> Text { @party.name(guide) }

pub fn Names.route(self, route: Route) -> Text { "the {places.route_name(@stage, route)}" }

pub fn Names.question(self, question: Question) -> Text {
  asked = @guide(question.to)
  match question.topic {
    :is_safe(route) => "{asked}, is {@route(route)} safe?"
    :follows(other, pattern) => "{asked}, is {@guide(other)} {role(pattern)}?"
    :would_call_safe(other, route) => "{asked}, would {@guide(other)} say {@route(route)} is safe?"
  }
}

// A pattern as it reads after "is".
pub fn role(pattern: Pattern) -> Text {
  if pattern == :honest { pattern.title } else { "the {pattern.title}" }
}

pub fn answer(said: Bool) -> Str {
  if said { "Yes" } else { "No" }
}

// Joins items as in "one, two and three", where `conjunction` is "and".
pub fn series(items: [Text], conjunction: Str) -> Text {
  if items.size < 2 { return items.join("") }
  "{items[..items.size - 1].join(", ")} {conjunction} {items[items.size - 1]}"
}

expect series(["one"], "or") == "one"
expect series(["one", "two", "three"], "or") == "one, two or three"
