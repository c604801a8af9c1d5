# Island of Lying Guides
A game of deduction for the terminal. At each of nine forks, a few guides know which path is safe,
and each lies in one of the posted patterns. You have only so many questions, but careful ones are
always enough.

    stet build
    tmp/main              # go on from the save, or start on a random island
    tmp/main --seed 1     # the same island every time
    tmp/main --save FILE  # keep the game in another file

It needs a UTF-8 terminal of at least 80 columns by 24 rows.

Every build warns that "the program uses a path that check can't trace". Expect that warning, which
is harmless. The game makes any missing folders on the way to `--save FILE`. Its limits in
package.stet allow that, but the compiler can't tell unless they let it edit the whole folder.

## Playing
| Keys | |
|-|-|
| `a` `1` Enter | Ask guide A, "Is path 1 safe?" |
| `a` `b` `1` Enter | Ask guide A, "Would B say path 1 is safe?" |
| `a` `b` `l` Enter | Ask guide A, "Is B the Liar?" Each pattern has its letter. |
| `g` `1` Enter | Go down path 1. |
| Backspace, Esc | Take back the last key, or all of them. |
| Arrows, Space, `x` | Move in the notebook, change a mark, or cross out. |
| `n` | Get a nudge toward a sure question, and give up this fork's star. |
| Tab | Go to the camp. |
| `?`, `q` | Help, and quit. |

Capitals work too, so Caps Lock makes no difference. Ctrl-H is the same as Backspace.

Prove a path safe before you take it, and you earn a star. A wrong turn costs one of your three
lanterns, and is explained from what you heard. Each fork brings a new pattern, and the questions to
spare run down from two to none.

## The camp
The camp shows your journey, your best one that reached the ship, and a practice tally for each fork.

| Keys | |
|-|-|
| Space | Return to the journey. |
| `j` | Start a new one. If one is under way, `j` again confirms, and Esc keeps it. |
| `1` to `9` | Practice that fork, with nothing at stake. Tab leaves the case. |
| `h` `l` `s` `w` `r` `y` `t` `f` `m` `p` | Pick that pattern to practice. The same letter again clears the pick. |

A practice case is tried from its first question, nudge or walk, and proved if it would have earned
a star. `--seed N` never discards a journey that's under way: the camp opens, and `j` starts island N.

While a pattern is picked, every practice case posts it beside the fork's own pattern, with the
fork's usual allowance. A few picks leave one question fewer to spare, and NOTES.md lists them. Fork
5 has no case with the Parrot that can be solved without luck, so the camp says so and deals
nothing. The Yeasayer at fork 9 can take a few seconds to deal. The pick outlasts a new journey, and
isn't saved.

## The save
Every move and mark is saved before you see its result, so you can quit at any time. With a save,
the game opens at the camp. Unless you give `--save FILE`, the save is the first of these whose
variable is set:

    $XDG_DATA_HOME/island-of-lying-guides/save
    %LOCALAPPDATA%\island-of-lying-guides\save
    $HOME/.local/share/island-of-lying-guides/save

Missing folders are made, and a save that has gone is written again at your next key, even if that's
`q`. If the save can't be written, the screen says so, play goes on, and `q` asks first. If the file
can't be read as a save, or another game is using it, the game says which, leaves it alone and exits
with 1.

If the save comes to hold anything else during a game, as when you copy a backup over it, the game
leaves it alone and says that it isn't being saved, and `q` asks first. Saving resumes if it again
holds just what this game last saved. The game looks just before each save, so a change can still be
lost if it's made in the moment that the new save takes to reach the disk.

To keep the save elsewhere, move it and give its new path, as in `--save "$HOME/sync/save"`. Or move
the whole island-of-lying-guides folder, and leave a link in the folder's place. The game may not
follow a link that leads out of that folder from inside it. It then says that the save can't be read
and exits with 1, as it does if it can't look into the save's folder.

## How sure is it?
A *sure plan* is a way of questioning that finds the safe path with the questions that are left,
whichever path that is and whoever follows which pattern.

**Proved**

These proofs are about the game's rules. That each key makes the right move, and that the screen
shows the result in the right words, is only tested.

At any fork, whether on a journey or in a practice case:
- A case has exactly one safe path, and each guide has a different posted pattern.
- A pattern's words, read strictly, settle every answer, and its guide gives that answer. The proof
  takes the meaning of each sentence from src/wording.stet, which was written by hand.
- If you follow a sure plan, none of its questions is refused, and the answers leave only the safe
  path. The search for such a plan gives up only if there's none.
- An explanation rules a path out only if the answers can't fit that path being safe. Its argument
  covers every way that the guides could share the patterns, and each step is true, taking the
  earlier answers as you heard them. If it says that a path could be safe, its example fits the
  answers.
- An explanation's advice on what to ask comes from the last point at which there was a sure plan.

On a journey (practice cases follow the first four rules too, but that isn't proved):
- Asking, nudging and walking change neither the safe path nor any guide's pattern.
- A question that the fork allows is answered exactly when you have one left, and uses up one.
  Typing a question, having one refused and taking a nudge use up none.
- Whatever a nudge offers is the first step of a sure plan.
- Until you walk a path, what the fork's screen is drawn from tells nothing of the secret but the
  answers. The code that picks the screen, and handles `?`, `q` and Tab, is only tested.
- You earn a star exactly when the answers left only the path that you took, and you had no nudge at
  that case. You lose a lantern exactly on a wrong turn, and never by taking the only path left.
- The journey ends once you've lost the third lantern or passed the ninth fork. No fork is skipped.
- A journey counts as under way from its first question, nudge or walk until its ending.
- The best journey changes only when you pass the ninth fork. It's then the better of the old one
  and this one, by stars and then lanterns.

In practice cases:
- With nothing picked, a deal that finishes always gives a case, and is never refused. That its
  search finds one is checked on every deal, and tested at every fork.
- A case has its fork's number of guides, paths and questions.
- A case adds one to its fork's tried count at your first question, walk or nudge that suggests
  something. It adds one to the proved count exactly when the answers left only the path that you
  took, and you had no nudge. Dealing a case changes no tally.
- While a pattern is picked, any case that's dealt posts it and the fork's own pattern. Any others
  are ones that a journey meets before that fork. That a pick gets a case at all, and how many
  patterns a case posts, are only tested.
- Picking a pattern replaces the pick, or clears it if it's the same one. Neither picking nor a
  refused deal uses up a case.
- The pick outlasts dealing a case, playing it and starting a new journey. That the pick and the
  tallies outlast Tab is only tested.

With a save:
- Once a save has been read, the game opens with its journey, marks, best journey and tallies. Only
  `--seed` replaces the journey, and never one that's under way.
- The game hands those same four things over to be saved. The checks on a saved case refuse no real
  one, and change nothing in it. Finding, reading and writing the file, and leaving other files
  alone, are only tested.

**Enforced by the compiler**
- The code that draws a fork, and the code that writes a wrong turn's explanation, are given neither
  the case nor the seed.
- The code that deals, plays and draws a practice case is given no journey, and the code that draws
  the camp is given no case.
- A journey's code can't ask for a case with a picked pattern.
- The view can ask a question, walk a path or get a nudge only in answer to a key that was pressed.
  It still holds the whole game and its seed, and that it gives nothing else away is only tested.

**Checked whenever a case is made, or read from a save**
- There's a sure plan within the allowance. The game finds it and plays it against every possible
  secret. It's proved that this misses no secret, and that no case can exist without passing.

**Only tested**
- Every stage can always produce a case, and its par is the fewest questions that are sure to be
  enough. So can every pick at every fork but the Parrot at the fifth, at par or one question above.
  The tests win every case that can be generated, with any pick or none.
- With no pick, or the fork's own, seed 1 deals the same practice case at each fork as it did before
  there were picks. A journey has the same cases whatever is picked, and the pick isn't in the save.
- Secrets are drawn evenly, and apart from the guides' personalities. Each is tested at one stage.
- A seed gives the same cases whatever the player did at earlier forks. It's tested up to the sixth.
- The keys can make every question that a plan may need.
- The explanation's words. For sample cases at every stage, a test reads each sentence back and
  checks it against a separate model of the guides. A page says that it takes the earlier answers as
  heard exactly when a step points to #2 or later.
- The screen shows the posted patterns, the answers and the questions left. For sample cases at
  every stage, other secrets that fit the answers give the same text and styles, and the same
  explanation of a wrong turn.
- At 80 by 24, any patterns that a fork can post are shown whole, with both halves of each rule and
  the notebook's marks beside them.
- A capital does just what its small letter does, `Q` included. It's tested for every letter on each
  kind of screen, in the dialog and in a window that's too small. So is Ctrl-H against Backspace.
- A game that's restarted after every move plays as one that never stops, and a save from the first
  release still opens. A save that's cut short or has any one bit changed is refused.
- A result that's shown with no warning is in the save, through a kill, a power cut or a failing disk.
  Of two games on one file, only one plays. A script kills the built game after each of nine forks.
- A save that's been copied or moved over, emptied or added to is left alone. On each kind of screen,
  `q` then asks first, and writes a save that has gone.
- A save that's there is read or refused, whichever permission or disk fault is in the way.
- Practice leaves the journey as it was, and looks the same whatever the journey's secret is. At the
  first fork, its cases match the journey's about as often as chance would have it. No practice case
  or explanation speaks of a star or a lantern.
- The camp, which fits at 80 by 24, the warning that the game isn't being saved, and when `q` asks
  first.
- The ending is true of the journey, for every mix of crossings and lanterns.
- The notebook, the help page, and how stars and lanterns are shown.

## The code
| In src/ | |
|-|-|
| guides, fork | The patterns and questions, and what follows from the answers |
| wording, proofs/ | What the posted words mean, and the longer proofs |
| solver, case, climb | Finding a sure plan, holding the secret, and generating each stage's cases |
| explain, debrief | The reasoning after a turn, and its wording |
| journey, practice, desk, draft, notebook, app | The state of a game |
| save, save_file, keeper | A save's bytes, its locked file, and when it's read and written |
| people, places, words, story | Personalities, names and prose |
| view, board, camp, island, page, ink, main | Keys and drawing |
