// One attempt to cross the island, from fork to fork.
import bytes { Bytes }
import random { Rng }
import ./case { Case, Outcome }
import ./climb { Stage }
import ./guides { Route }
import ./notebook { Notebook }
import ./people { Party }
import ./play { Action, Play, Walk }
import ./stakes { Crossing, Progress, Stakes, count_stars }
import ./words { Names }

pub const max_lanterns = 3

pub type Phase = questioning | walked(Route, Outcome) | crossed | stranded

pub type Journey {
  pub readonly seed: Int,
  pub readonly play: Play,
  pub readonly phase: Phase = :questioning,
  pub readonly lanterns: Size = max_lanterns,
  pub readonly crossings: List<Crossing> = [],
  rng: Rng,
}
  claim is_possible(@play.names.stage, @play.case, @phase, @lanterns, @crossings)
  claim if @phase is :questioning { @play.explanation is none }
  claim if @phase is :walked(_, _) { @play.explanation is not none }

  // Nothing is won or lost between forks.
  claim every method except [act] { @lanterns == old @lanterns and @crossings == old @crossings }

  // Until the traveler leaves a fork, its secret stays put, and a nudge isn't forgotten.
  claim every pub method except [move_on] {
    @play.case.world() == (old @play).case.world()
      and @play.names == old @play.names
      and (@play.was_nudged or not old @play.was_nudged)
  }

  // Any move leaves something to lose by giving up, until the journey ends.
  claim every pub method {
    @is_under_way()
      or @phase is :crossed | :stranded
      or (@phase == old @phase
        and @play.case.visit == old @play.case.visit
        and @play.was_nudged == old @play.was_nudged
        and not (old self).is_under_way())
  }

// What's true of every journey, whether it's being played or has been saved.
spec fn is_possible(
  stage: Stage,
  case: Case,
  phase: Phase,
  lanterns: Size,
  crossings: [Crossing],
) -> Bool {
  case.visit.allowance == stage.par + stage.spare
    // Each fork that's been passed has one crossing, so none is skipped or earns two stars.
    and crossings.size
      == Int(stage) + (if phase is :walked(_, :safe(_)) | :crossed { 1 } else { 0 })
    // Nobody goes on without a lantern, or is stranded with one.
    and lanterns <= 3
    and match phase {
      :questioning => lanterns > 0
      :walked(route, :safe(_)) => lanterns > 0 and route == case.world().safe
      :walked(route, :wrong) => lanterns < 3 and route != case.world().safe
      :crossed => lanterns > 0 and crossings.size == Stage.all.size
      :stranded => lanterns == 0
    }
}

pub fn Journey.new(seed: Int) -> Journey {
  claim result.is_at_fresh_fork(:landing) and result.lanterns == 3

  var rng = luck_at(:landing, seed)
  play = deal(:landing, edit rng)
  Journey { seed, play, rng }
}

fn deal(stage: Stage, edit rng: Rng) -> Play {
  names = Names { stage, party: Party.gather(edit rng) }
  Play.new(names, stage.generate(edit rng))
}

// Each stage draws its cases apart from the others, so a wrong turn doesn't change the forks ahead.
fn luck_at(stage: Stage, seed: Int) -> Rng { random.stream(seed, Int(stage)) }

pub fn Journey.progress(self) -> Progress {
  Progress { stage: @stage(), lanterns: @lanterns, crossings: @crossings }
}

pub fn Journey.stakes(self) -> Stakes { :journey(@progress()) }

pub fn Journey.stage(self) -> Stage { @play.names.stage }

spec fn Journey.is_at_fresh_fork(self, stage: Stage) -> Bool {
  @phase is :questioning
    and @play.names.stage == stage
    and @play.case.visit.heard.is_empty()
    and not @play.was_nudged
}

pub fn Journey.stars(self) -> Int { count_stars(@crossings) }

// What a journey that reached the ship is ranked by.
pub data Score { stars: Int, lanterns: Size }

pub fn Score.beats(self, other: Score) -> Bool {
  (@stars, @lanterns) > (other.stars, other.lanterns)
}

// It's none until the last fork has been passed.
pub fn Journey.score(self) -> Score? {
  if @crossings.size < Stage.all.size { return none }
  Score { stars: @stars(), lanterns: @lanterns }
}

// Whether giving up this journey would lose anything.
pub fn Journey.is_under_way(self) -> Bool {
  match @phase {
    :questioning => {
      has_walked = @stage() != :landing or @lanterns < max_lanterns
      has_walked or @play.is_tried()
    }
    :walked(_, _) => true
    :crossed | :stranded => false
  }
}

pub fn Journey.has_ended(self) -> Bool { @phase is :crossed | :stranded }

pub spec fn Journey.differs_only_in_play(self, other: Journey) -> Bool {
  (@seed, @phase, @lanterns) == (other.seed, other.phase, other.lanterns)
    and @crossings == other.crossings
    and identical(@rng, other.rng)
}

pub fn Journey.act(edit self, action: Action) {
  require @phase is :questioning
  spec before = old @play
  claim @play.follows_from(before, action)

  // Only walking a path wins or loses anything.
  claim if before.route_walked_by(action) is some(route) {
    is_right = route == before.case.world().safe
    is_proved = before.case.visit.leaves_only(route)
    how: Crossing = if not is_proved {
      :lucky
    } else if before.was_nudged {
      :nudged
    } else {
      :reasoned
    }

    @phase is :walked(taken, _)
      and taken == route
      and @lanterns == old @lanterns - (if is_right { 0 } else { 1 })
      and if is_right { @crossings == old @crossings + [how] } else { @crossings == old @crossings }
  } else {
    @differs_only_in_play(old self)
  }

  // A guess never earns a star, and reasoning never costs a lantern or goes without its star.
  spec is_reasoned =
    before.route_walked_by(action) is some(route) and before.case.visit.leaves_only(route)
  claim @stars() == (old self).stars() + if is_reasoned and not before.was_nudged { 1 } else { 0 }
  claim if is_reasoned { @lanterns == old @lanterns }

  walk = @play.act(action, @stakes()) else return
  @phase = :walked(walk.route, walk.outcome)
  if walk.outcome is :wrong { @lanterns -= 1 } else { @crossings.push(@play.crossing(walk.route)) }
}

// Leaves the fork. A wrong turn leads to a fresh case at the same stage, since knowing one wrong
// path would spoil the old one.
pub fn Journey.move_on(edit self) {
  require @phase is :walked(_, _)
  claim if @lanterns == 0 {
    @phase is :stranded
  } else if @crossings.size == Stage.all.size {
    @phase is :crossed
  } else {
    @is_at_fresh_fork(Stage.all[@crossings.size])
  }

  if @lanterns == 0 {
    @phase = :stranded
  } else if @phase is :walked(_, :wrong) {
    @arrive(@stage())
  } else if @stage().next() is some(next) {
    @rng = luck_at(next, @seed)
    @arrive(next)
  } else {
    @phase = :crossed
  }
}

fn Journey.arrive(edit self, stage: Stage) {
  proved require @lanterns > 0 and @crossings.size == Int(stage)
  claim @is_at_fresh_fork(stage)

  @play = deal(stage, edit @rng)
  @phase = :questioning
}

// A journey as it's laid out in a save, which has neither the draft nor the explanation.
pub type SavedJourney {
  seed: Int,
  names: Names,
  case: Case,
  phase: Phase = :questioning,
  lanterns: Size = max_lanterns,
  crossings: List<Crossing> = [],
  was_nudged: Bool = false,
  rng: Rng,
}
  // One that's read is refused unless it meets this.
  claim is_possible(@names.stage, @case, @phase, @lanterns, @crossings)

pub SavedJourney is Bytes

pub fn Journey.saved(self) -> SavedJourney {
  SavedJourney {
    seed: @seed,
    names: @play.names,
    case: @play.case,
    phase: @phase,
    lanterns: @lanterns,
    crossings: @crossings,
    was_nudged: @play.was_nudged,
    rng: @rng,
  }
}

pub fn Journey.resumed(saved: SavedJourney, notebook: Notebook) -> Journey {
  SavedJourney { seed, names, case, phase, lanterns, crossings, was_nudged, rng } = saved
  var play = Play.resumed(names, case, was_nudged, notebook)
  if phase is :walked(route, outcome) {
    play.explain(Walk { route, outcome }, :journey(Progress {
      stage: names.stage,
      lanterns,
      crossings,
    }))
  }

  Journey { seed, play, phase, lanterns, crossings, rng }
}

pub spec fn Journey.is_saved_as(self, saved: SavedJourney) -> Bool {
  (@seed, @play.names, @play.case, @phase) == (saved.seed, saved.names, saved.case, saved.phase)
    and (@lanterns, @play.was_nudged) == (saved.lanterns, saved.was_nudged)
    and @crossings == saved.crossings
    and identical(@rng, saved.rng)
}

// There has been a question, a nudge or a walk, and no ending.
pub spec fn SavedJourney.is_under_way(self) -> Bool {
  has_walked = @phase is :walked(_, _) or @names.stage != :landing or @lanterns < 3
  (has_walked or @was_nudged or not @case.visit.heard.is_empty())
    and @phase is not :crossed | :stranded
}
