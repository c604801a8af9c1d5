// A question or a choice of path, as it's put together one key at a time.
import ./fork { Visit }
import ./guides { Guide, Pattern, Question, Route }

pub type Draft =
  | empty
  | addressed(Guide)
  | about(to: Guide, other: Guide)
  | ready(Question)  // Enter asks it.
  | leaving
  | facing(Route)  // Enter walks it.

pub type Choice = guide(Guide) | route(Route) | pattern(Pattern) | leave

pub fn Choice.key(self) -> Char {
  match self {
    :guide(guide) => ['a', 'b', 'c', 'd'][Int(guide)]
    :route(route) => ['1', '2', '3', '4'][route]
    :pattern(pattern) => pattern.key
    :leave => 'g'
  }
}

// The draft with `choice` added, or none if it doesn't belong here.
fn Draft.extended(self, choice: Choice, visit: Visit) -> Draft? {
  match (self, choice) {
    (:empty, :guide(to)) if visit.questions_left() > 0 => :addressed(to)
    (:empty, :leave) => :leaving
    (:addressed(to), :route(route)) => :ready(Question { to, topic: :is_safe(route) })
    (:addressed(to), :guide(other)) if other != to => :about(to, other)
    (:about(to, other), :route(route)) => {
      :ready(Question { to, topic: :would_call_safe(other, route) })
    }
    (:about(to, other), :pattern(pattern)) => {
      :ready(Question { to, topic: :follows(other, pattern) })
    }
    (:leaving, :route(route)) => :facing(route)
    else => none
  }
}

// What can be chosen next, and the draft that each choice makes.
pub fn Draft.options(self, visit: Visit) -> List<(Choice, Draft)> {
  choices = visit.fork.routes().map(route => Choice.route(route))
    + visit.fork.guides().map(guide => Choice.guide(guide))
    + visit.fork.posted.map(pattern => Choice.pattern(pattern))
    + [Choice.leave]
  choices.filter_map(choice => @extended(choice, visit).map(next => (choice, next)))
}

// A key that isn't on offer does nothing.
pub fn Draft.after(self, key: Char, visit: Visit) -> Draft {
  for (choice, next) in @options(visit) {
    if choice.key() == key { return next }
  }

  self
}

// The draft as it was before its last key.
pub fn Draft.undone(self) -> Draft {
  match self {
    :empty | :addressed(_) | :leaving => :empty
    :about(to, _) => :addressed(to)
    :ready(question) => match question.topic {
      :is_safe(_) => :addressed(question.to)
      :follows(other, _) | :would_call_safe(other, _) => :about(question.to, other)
    }
    :facing(_) => :leaving
  }
}

pub fn Draft.listener(self) -> Guide? {
  match self {
    :addressed(to) | :about(to, _) => to
    :ready(question) => question.to
    :empty | :leaving | :facing(_) => none
  }
}
