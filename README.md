# Island of Lying Guides
This is a game of deduction for the terminal, for anyone who likes the old riddle of the guide who
always lies and the one who never does. You cross an island by nine forks. At each, a few guides
know which path is safe, and each follows one of the posted patterns of truth and lies. You aren't
told who follows which. You have only so many questions, but careful ones are always enough.

## Building it
Build the game with Stet, and run it in a UTF-8 terminal of at least 80 columns by 24 rows.

    stet build
    tmp/main              # go on from the save, or start on a random island
    tmp/main --seed 1     # the same island every time
    tmp/main --save FILE  # keep the game in another file

Every build warns that "the program uses a path that check can't trace". Expect that warning, which
is harmless. The game makes any missing folders on the way to `--save FILE`. Its limits in
package.stet allow that, but the compiler can't tell unless they let it edit the whole folder.

## A first fork
Start island 1 with a save file that doesn't exist yet, and press Space to leave the help page.

    tmp/main --seed 1 --save tmp/example

Aria and Bea stand where the way divides, to the Reef (path 1) and the Cove (path 2). One of them is
Honest and never lies. The other is the Liar, and always does. Press `a` `b` `1` Enter, and the
transcript shows your question and its answer:

    #1 Aria, would Bea say the Reef is safe?          Yes

That answer has passed through exactly one lie. If Aria is Honest, she has truly reported Bea's lie.
If Aria is the Liar, she has lied about Bea's true answer. Either way, "Yes" is wrong about the Reef,
so the Cove is the safe path. Press `g` `2` Enter to take it:

    You take the Cove, and it's safe.
    ★ Your answers proved it, and that earns a star.

Space goes on to the second fork, and `q` quits. Remove tmp/example to play the example again.

## Playing
| Keys | |
|-|-|
| `a` `1` Enter | Ask guide A, "Is path 1 safe?" |
| `a` `b` `1` Enter | Ask guide A, "Would B say path 1 is safe?" |
| `a` `b` `l` Enter | Ask guide A, "Is B the Liar?" Each pattern has its letter. |
| `g` `1` Enter | Go down path 1. |
| Backspace, Esc | Take back the last key, or all of them. |
| Arrows, Space, `x` | Move in the notebook, change a mark, or cross out. |
| `n` | Get a nudge toward a sure question, and give up this fork's star. |
| Tab | Go to the camp. |
| `?`, `q` | Help, and quit. |

Capitals work too, so Caps Lock makes no difference. Ctrl-H is the same as Backspace.

Prove a path safe before you take it, and you earn a star. A lucky guess passes the fork with none.
A wrong turn costs one of your three lanterns, and is explained from what you heard. You then get a
new case at the same fork, unless that was your last lantern, which ends the journey.

Each fork brings a new pattern. At first you get two more questions than careful play needs, and by
the last fork you get none to spare.

## The camp
The camp shows your journey, your best one that reached the ship, and a practice tally for each fork.

| Keys | |
|-|-|
| Space | Return to the journey. |
| `j` | Start a new one. If one is under way, `j` again confirms, and Esc keeps it. |
| `1` to `9` | Practice that fork, with nothing at stake. Tab leaves the case. |
| `h` `l` `s` `w` `r` `y` `t` `f` `m` `p` | Pick that pattern to practice. The same letter again clears the pick. |

A journey is under way from its first question, nudge or walk until its ending. `--seed N` never
discards one that's under way: the camp opens, and `j` starts island N. Journeys are ranked by stars,
and then by lanterns.

A practice case counts as tried from its first question, nudge or walk, and as proved if it would
have earned a star.

While a pattern is picked, every practice case posts it beside the fork's own pattern, with the
fork's usual allowance. A few picks leave one question fewer to spare, and NOTES.md lists them. Fork
5 has no case with the Parrot that can be solved without luck, so the camp says so and deals
nothing. The Yeasayer at fork 9 can take a few seconds to deal. The pick outlasts a new journey, and
isn't saved.

## The save
Every move and mark is saved before you see its result, so you can quit at any time. With a save,
the game opens at the camp. Unless you give `--save FILE`, the save is the first of these whose
variable is set:

    $XDG_DATA_HOME/island-of-lying-guides/save
    %LOCALAPPDATA%\island-of-lying-guides\save
    $HOME/.local/share/island-of-lying-guides/save

Missing folders are made, and a save that has gone is written again at your next key, even if that's
`q`. If the save can't be written, the screen says so, play goes on, and `q` asks first. If the file
can't be read as a save, or another game is using it, the game says which, leaves it alone and exits
with 1.

If the save comes to hold anything else during a game, as when you copy a backup over it, the game
leaves it alone and says that it isn't being saved, and `q` asks first. Saving resumes if it again
holds just what this game last saved. The game looks just before each save, so a change can still be
lost if it's made in the moment that the new save takes to reach the disk.

To keep the save elsewhere, move it and give its new path, as in `--save "$HOME/sync/save"`. Or move
the whole island-of-lying-guides folder, and leave a link in the folder's place. The game may not
follow a link that leads out of that folder from inside it. It then says that the save can't be read
and exits with 1, as it does if it can't look into the save's folder.

## How sure is it?
What's *proved* holds for every case, and `stet prove` checks it. What's *tested* is tried by
`stet test --scripts`. The proofs are about the game's rules. That each key makes the right move,
and that the screen shows the result in the right words, is only tested. The numbers are those of
the rules in NOTES.md.

- **One safe path (1).** It's proved that a case has exactly one, and that no move changes it.
- **No luck is needed (2).** Each case is checked as it's made or read from a save: the game finds a
  plan of questions, and plays it against every secret. It's proved that no case escapes this check,
  that following the plan wins, and that a nudge offers the first step of such a plan if there is
  one. That the search for a case finds one is only checked at each deal, and tested at every fork.
  The number of questions to spare is only tested.
- **Guides keep to their patterns (3).** It's proved that a pattern's words settle every answer, and
  that its guide gives that answer. What the words mean was written by hand, in src/wording.stet.
- **The allowance is exact (4).** It's proved that a question that the fork allows is answered just
  when you have one left, and that nothing else uses one up.
- **Explanations are honest (5).** The code that explains a wrong turn isn't given the secret. Its
  reasoning is proved: a path is ruled out only if the answers can't fit it, each step is true of the
  answers as heard, and each example fits them. Its sentences are only tested, on sample cases.
- **The secret is kept (6).** On a journey, it's proved that until you walk, what the fork is drawn
  from tells nothing of the secret but the answers. The code that picks the screen and handles `?`,
  `q` and Tab holds the whole game and its seed, so the rest is only tested, as is practice. That
  secrets are drawn evenly, and apart from the guides' personalities, is each tested at one fork.
- **Stars and lanterns (7).** It's proved that they're won and lost just as the rule says, that no
  fork is skipped, and that the journey ends with the third lantern or the ninth fork. The best
  journey and the practice tallies are proved to be counted rightly too.
- **Restarting changes nothing (9).** It's proved that the game hands its journey, marks, best
  journey and tallies over to be saved, and opens with those that were read. As it opens, only
  `--seed` replaces the journey, and never one that's under way. The bytes and the file are only
  tested, through kills, power cuts and a failing disk.
- **Practice is apart (10).** Its code is given no journey, and the compiler lets no journey ask for
  a picked pattern. That a journey's cases don't depend on practice or picks is tested. That they
  don't depend on what you did at earlier forks is tested up to the sixth.
- **A pick is posted (12).** It's proved that any case that's dealt posts the pick and the fork's own
  pattern. That a pick gets a case at all, how many patterns a case posts, and that the pick and the
  tallies outlast Tab, are only tested.
- **The rest is only tested.** That includes capitals (8), leaving other files alone (11), when `q`
  asks (13), refusing a save that can't be reached (14), the notebook, the camp, the ending, and
  that everything fits at 80 by 24.

## The code
| In src/ | |
|-|-|
| guides, fork | The patterns and questions, and what follows from the answers |
| wording, proofs/ | What the posted words mean, and the longer proofs |
| solver, case | Finding a plan that needs no luck, and holding the secret |
| climb | The nine forks, which the code calls stages, and how their cases are made |
| play, desk, draft, notebook | One case in play, and what the player has in hand there |
| journey, practice, stakes | The two things that a case is played for |
| explain, debrief | The reasoning after a turn, and its wording |
| app, quit | The whole game's state, and when `q` asks first |
| save, save_file, keeper | A save's bytes, its locked file, and loading and saving the game |
| people, places, words, story | Personalities, names and prose |
| view, board, camp, island, page, ink | Keys and drawing |
| main | The command line, and when the game saves |

A module's tests are beside it, as in camp.tests. Those that span modules are named for their
subject, as in quitting.tests and picks.tests. They play the game through player.tests, which needs
no terminal, or machine.tests, which runs the real program on a simulated machine. test/run.stet
plays the built program.
