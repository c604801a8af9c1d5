// Cases with nothing at stake, and a tally of them for each fork. Nothing here is given a journey.
import random { Rng }
import ./climb { Stage }
import ./guides { Pattern }
import ./people { Party }
import ./play { Action, Play }
import ./words { Names }

pub data Tally { tried: Size = 0, proved: Size = 0 }

// One for each stage.
pub type Tallies = [Tally; 9]

pub type Practice {
  pub readonly tallies: Tallies = [Tally {}; 9],
  pub readonly rng: Rng,
  // It's none at the camp itself.
  pub readonly play: Play? = none,
  // The pattern that every case has to post. It isn't saved.
  pub readonly pick: Pattern? = none,
  // The stage that was just asked for, if it has no fair case with the pick.
  pub readonly refused: Stage? = none,
}
  // Dealing a case and leaving it count for nothing.
  claim every pub method except [act] { @tallies == old @tallies }

  // I'm never at a case that doesn't post my pick, and only I change that pick.
  claim if @pick is some(pick) and @play is some(play) { play.case.visit.fork.posted.has(pick) }
  claim every pub method except [toggle_pick] { @pick == old @pick }

// A journey's stages draw from the streams 0 and up, so this one is apart from them all.
const stream = -1

pub fn Practice.new(seed: Int) -> Practice { Practice { rng: random.stream(seed, stream) } }

pub fn Practice.resumed(tallies: Tallies, rng: Rng) -> Practice { Practice { tallies, rng } }

// Picks the pattern, or clears the pick if it's that one already.
pub fn Practice.toggle_pick(edit self, pattern: Pattern) {
  require @play is none
  claim if old @pick == pattern { @pick is none } else { @pick == pattern }

  // Picking and clearing use up none of the cases to come.
  claim identical(@rng, old @rng)

  @pick = if @pick == pattern { none } else { pattern }
  @refused = none
}

// Deals a case that posts the pick. If the stage has none, no case is in hand afterward.
pub fn Practice.deal(edit self, stage: Stage) {
  claim if @play is some(play) {
    play.names.stage == stage
      and not play.is_tried()
      and play.case.visit.allowance == stage.par + stage.spare
      and stage.matches_and_posts(play.case.visit.fork, @pick)
  }

  // Only a pick can be refused.
  claim if @pick is none { @play is not none }

  // A refusal is never silent, and uses up none of the cases to come.
  claim if @play is none {
    @refused == stage and identical(@rng, old @rng)
  } else {
    @refused is none
  }

  var rng = @rng
  names = Names { stage, party: Party.gather(edit rng) }
  case = if @pick is some(pick) {
    stage.generate_posting(pick, edit rng) else return @refuse(stage)
  } else {
    stage.generate(edit rng)
  }

  @rng = rng
  @play = Play.new(names, case)
  @refused = none
}

fn Practice.refuse(edit self, stage: Stage) {
  @play = none
  @refused = stage
}

pub fn Practice.leave(edit self) {
  @play = none
  @refused = none
}

pub fn Practice.act(edit self, action: Action) {
  claim old @play is some(was) and @play is some(now) and now.follows_from(was, action)

  // A case counts as tried just once, and as proved if it would have earned a star. The other
  // stages' tallies are left alone.
  claim old @play is some(was) and @play is some(now) and every at in 0..9 {
    is_here = at == Int(was.names.stage)
    is_first = now.is_tried() and not was.is_tried()
    earns_star = was.route_walked_by(action) is some(route)
      and was.case.visit.leaves_only(route)
      and not was.was_nudged
    before = (old @tallies)[at]
    @tallies[at].tried == before.tried + (if is_here and is_first { 1 } else { 0 })
      and @tallies[at].proved == before.proved + (if is_here and earns_star { 1 } else { 0 })
  }

  edit play = @play else panic("a case has been dealt")
  edit tally = @tallies[Int(play.names.stage)]
  was_tried = play.is_tried()
  walk = play.act(action, :practice)
  if play.is_tried() and not was_tried { tally.tried += 1 }
  if walk is some(it) and it.outcome is :safe(_) and play.crossing(it.route) == :reasoned {
    tally.proved += 1
  }
}
