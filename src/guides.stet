// How guides answer: the patterns, the questions, and what a guide remembers of the talk so far.
part wording

// A seat at a fork. A fork with fewer than four guides fills the first seats.
pub type Guide = a | b | c | d

// One of the paths that leave a fork, counted from the top of the signpost.
pub type Route = Int where 0 <= it < 4

// `rule` is the wording that's posted for the player, along with `other_times` where it needs that.
// wording.stet says what those words mean, and proves that `Pattern.lies` matches them, so a new or
// reworded rule needs its reading there.
// The patterns are in the order that the traveler meets them.
pub table Pattern | key: Char | title: Str | rule: Str {
  honest          | 'h'       | "Honest"   | "Never lies."
  liar            | 'l'       | "Liar"     | "Always lies."
  seesaw          | 's'       | "Seesaw"   | "Always lies in their own 2nd answer, 4th and so on."
  wary            | 'w'       | "Wary"     | "Always lies in their own first answer."
  rival           | 'r'       | "Rival"    | "Always lies right after another guide was truthful."
  yeasayer        | 'y'       | "Yeasayer" | "Always says Yes, true or not."
  touchy          | 't'       | "Touchy"   | "Always lies if they also gave the previous answer."
  fox             | 'f'       | "Fox"      | "Always lies unless asked about another guide."
  mimic           | 'm'       | "Mimic"    | "Always lies right after another guide told a lie."
  parrot          | 'p'       | "Parrot"   | "Repeats the last Yes or No. Truthful if none yet."
}

// The second half of each rule that gives only the times when its guide lies.
pub const other_times = "Tells the truth at all other times."

// Whether `other_times` has to be posted with this pattern's `rule`.
pub fn Pattern.has_other_times(self) -> Bool {
  self is :seesaw | :wary | :rival | :touchy | :fox | :mimic
}

pub type Topic =
  | is_safe(Route)
  | follows(Guide, Pattern)
  | would_call_safe(Guide, Route)  // What that guide would say, if asked now instead.

pub data Question { to: Guide, topic: Topic }

// A line of the transcript. `said` is true for Yes.
pub data Exchange { question: Question, said: Bool }

// One way that things could be: the safe path, and the pattern of the guide in each seat.
pub data World { safe: Route, cast: [Pattern; 4] }

// Which of a guide's own answers comes next.
pub type Turn = first | even | later_odd

pub data LastAnswer { speaker: Guide, said: Bool, was_lie: Bool }

// All that a pattern can depend on from the earlier answers at a fork.
pub data Memory { turns: [Turn; 4] = [:first; 4], last: LastAnswer? = none }

fn Pattern.lies(self, memory: Memory, question: Question, truth: Bool) -> Bool {
  turn = memory.turns[Int(question.to)]
  match self {
    :honest => false
    :liar => true
    :seesaw => turn == :even
    :rival => memory.last is some(last) and last.speaker != question.to and not last.was_lie
    :wary => turn == :first
    :yeasayer => not truth
    :touchy => memory.last is some(last) and last.speaker == question.to
    :fox => question.topic is :is_safe(_)
    :mimic => memory.last is some(last) and last.speaker != question.to and last.was_lie
    :parrot => memory.last is some(last) and last.said != truth
  }
}

pub fn World.pattern(self, guide: Guide) -> Pattern { @cast[Int(guide)] }

pub fn World.with_pattern(self, guide: Guide, pattern: Pattern) -> World {
  var cast = @cast
  cast[Int(guide)] = pattern
  World { safe: @safe, cast }
}

fn World.voice(self, memory: Memory, question: Question, truth: Bool) -> Bool {
  truth != @pattern(question.to).lies(memory, question, truth)
}

// The true answer to a question.
pub fn World.truth(self, memory: Memory, topic: Topic) -> Bool {
  match topic {
    :is_safe(route) => route == @safe
    :follows(guide, pattern) => @pattern(guide) == pattern
    :would_call_safe(guide, route) => {
      @voice(memory, Question { to: guide, topic: :is_safe(route) }, route == @safe)
    }
  }
}

// What the guide says.
pub fn World.reply(self, memory: Memory, question: Question) -> Bool {
  @voice(memory, question, @truth(memory, question.topic))
}

pub fn World.remember(self, memory: Memory, exchange: Exchange) -> Memory {
  Exchange { question, said } = exchange
  var turns = memory.turns
  turns[Int(question.to)] = if turns[Int(question.to)] == :even { :later_odd } else { :even }
  was_lie = said != @truth(memory, question.topic)
  Memory { turns, last: LastAnswer { speaker: question.to, said, was_lie } }
}

pub fn World.recall(self, heard: [Exchange]) -> Memory {
  latest = heard.last() else return Memory {}
  @remember(@recall(heard[..heard.size - 1]), latest)
}

// Whether a guide in this world would have given the answer at `at`, after the ones before it.
pub fn World.agrees(self, heard: [Exchange], at: Size) -> Bool {
  @reply(@recall(heard[..at]), heard[at].question) == heard[at].said
}

// Whether every answer is the one that its guide's pattern calls for.
pub fn World.fits(self, heard: [Exchange]) -> Bool {
  every at in 0..heard.size { @agrees(heard, at) }
}
