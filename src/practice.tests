import ./case { Case, secret_of }
import ./journey { Journey }
import ./player { keys_to_guess, keys_to_prove }
import ./view

fn Practice.case(self) -> Case { @play?.case else panic("no case is dealt") }

fn Practice.explanation(self) -> Text {
  (@play?.explanation else panic("no path was walked")).text()
}

fn Practice.type_keys(edit self, keys: Str) {
  for action in view.actions_for(keys) { @act(action) }
}

fn dealt(stage: Stage, seed: Int) -> Practice {
  var practice = Practice.new(seed)
  practice.deal(stage)
  practice
}

test "a case is tried once, from its first question, nudge or walk, and stays so when it's left" {
  (keys, tried) =
    each(("", 0), ("a\r", 0), ("g1", 0), ("a1\r", 1), ("n", 1), ("g1\r", 1), ("nn\ra1\rg1\r", 1))
  var practice = dealt(:dunes, 1)
  practice.type_keys(keys)
  practice.leave()
  practice.deal(:dunes)
  for stage in Stage.all {
    expect practice.tallies[Int(stage)] == Tally { tried: if stage == :dunes { tried } else { 0 } }
  }
}

test "only what would earn a star is proved, and no explanation speaks of stars or lanterns" {
  set_time_limit(120s)
  stage = each(Stage.all)
  start = dealt(stage, 1)
  proof_keys = keys_to_prove(start.case())
  questions = proof_keys[..proof_keys.size - "g1\r".size]
  endings: List<(Text, Size, Text)> = [
    (proof_keys, 1, "Your answers proved it, and that goes in your tally."),
    ("{questions}n\r", 0, "You had a nudge, so it doesn't count as proved."),
    (keys_to_guess(start.case(), true), 0, "That was luck, so it doesn't count as proved."),
    ("{questions}{keys_to_guess(start.case(), false)}", 0, "The answers had settled it"),
  ]
  for (keys, proved, remark) in endings {
    var practice = copy start
    practice.type_keys(keys)
    text = practice.explanation()
    expect practice.tallies[Int(stage)] == Tally { tried: 1, proved } and text.contains(remark)
    expect not ["star", "★", "lantern"].any(word => text.lower_ascii().contains(word))
  }
}

test "a seed repeats its practice cases, and they match its journey's no more than chance would" {
  var matches = Map<Int, Int>()
  for seed in 0..400 {
    var practice = Practice.new(seed), again = Practice.new(seed)
    for deal in 0..3 {
      practice.deal(:landing)
      again.deal(:landing)
      expect practice.case() == again.case()
      if practice.case() == Journey.new(seed).play.case { matches.increment(deal) }
    }
  }

  // The first fork has four secrets. Avoiding the journey's would give it away as well.
  expect matches.size == 3 and matches.all((_, count) => 70 <= count <= 130)
}

// Who has come, what's posted, the safe path and each guide's pattern.
fn Practice.summary(self) -> Text {
  play = @play else panic("no case is dealt")
  fork = play.case.visit.fork
  secret = secret_of(play.case)
  guides = fork.guides().map(guide => "{play.names.guide(guide)}={secret.cast[Int(guide)].key}")
  "{fork.posted.map(it => "{it.key}").join("")} {secret.safe + 1} {guides.join(" ")}"
}

// What seed 1 dealt at each fork in turn, in the last release that had no picks.
const usual_deals = [
  "hl 2 Ada=l Basil=h",
  "hs 1 Amos=s Bram=h",
  "hlw 2 Aria=h Basil=w Cato=l",
  "hlr 1 Amos=l Basil=r Cato=h",
  "lry 2 Ada=y Bea=l",
  "lst 3 Aria=s Basil=l Cobb=t",
  "wryf 1 Amos=y Bram=w Cato=r",
  "rtfm 1 Amos=r Basil=m Cobb=f",
  "srfp 2 Ada=r Bea=p Cato=s Drum=f",
]

test "with no pick, a cleared one or the fork's own pattern, practice deals what it always has" {
  set_time_limit(120s)
  way = each("none", "cleared", "own")
  var practice = Practice.new(1)
  for at, stage in Stage.all {
    if way != "none" { practice.toggle_pick(stage.debut) }
    if way == "cleared" { practice.toggle_pick(stage.debut) }
    practice.deal(stage)
    expect practice.summary() == usual_deals[at]
    practice.leave()
  }
}

test "a pick is posted beside the fork's own pattern in case after case, which are all tallied" {
  set_time_limit(120s)
  (stage, pick) = each(
    (Stage.landing, Pattern.yeasayer),
    (Stage.falls, Pattern.honest),
    (Stage.ruins, Pattern.parrot),
    (Stage.ridge, Pattern.seesaw),
  )
  var practice = Practice.new(1)
  practice.toggle_pick(pick)
  for count in 1..=5 {
    practice.deal(stage)
    posted = practice.case().visit.fork.posted
    expect posted.has(pick) and posted.has(stage.debut) and posted.size == stage.posted
    practice.type_keys(keys_to_prove(practice.case()))
    expect practice.tallies[Int(stage)] == Tally { tried: count, proved: count }
  }
}

test "the Parrot at the falls deals nothing, and changes no tally or later case" {
  var practice = Practice.new(1)
  practice.toggle_pick(:parrot)
  practice.deal(:falls)
  expect practice.play is none and practice.refused == :falls and practice.pick == :parrot
  expect practice.tallies == Practice.new(1).tallies

  practice.toggle_pick(:parrot)
  expect practice.refused is none
  practice.deal(:landing)
  expect practice.summary() == usual_deals[0]
}
