# Island of Lying Guides
A game of deduction for the terminal. At each of nine forks, a few guides know which path is safe,
and each lies in one of the posted patterns. You have only so many questions, but careful ones are
always enough.

    stet build
    tmp/main              # go on from the save, or start on a random island
    tmp/main --seed 1     # the same island every time
    tmp/main --save FILE  # keep the game in another file

It needs a UTF-8 terminal of at least 80 columns by 24 rows.

## Playing
| Keys | |
|-|-|
| `a` `1` Enter | Ask guide A, "Is path 1 safe?" |
| `a` `b` `1` Enter | Ask guide A, "Would B say path 1 is safe?" |
| `a` `b` `l` Enter | Ask guide A, "Is B the Liar?" Each pattern has its letter. |
| `g` `1` Enter | Go down path 1. |
| Backspace, Esc | Take back the last key, or all of them. |
| Arrows, Space, `x` | Move in the notebook, change a mark, or cross out. |
| `n` | Get a nudge toward a sure question, and give up this fork's star. |
| Tab | Go to the camp. |
| `?`, `q` | Help, and quit. |

Capitals work too, so Caps Lock makes no difference.

Prove a path safe before you take it, and you earn a star. A wrong turn costs one of your three
lanterns, and is explained from what you heard. Each fork brings a new pattern, and the questions to
spare run down from two to none.

## The camp
The camp shows your journey, your best one that reached the ship, and a practice tally for each fork.

| Keys | |
|-|-|
| Space | Return to the journey. |
| `j` | Start a new one. If one is under way, `j` again confirms, and Esc keeps it. |
| `1` to `9` | Practice that fork, with nothing at stake. Tab leaves the case. |
| `h` `l` `s` `w` `r` `y` `t` `f` `m` `p` | Pick that pattern to practice. The same letter again clears the pick. |

A practice case is tried from its first question, nudge or walk, and proved if it would have earned
a star. `--seed N` never discards a journey that's under way: the camp opens, and `j` starts island N.

While a pattern is picked, every practice case posts it beside the fork's own pattern, with the
fork's usual allowance. A few picks leave one question fewer to spare, and NOTES.md lists them. Fork
5 has no case with the Parrot that can be solved without luck, so the camp says so and deals
nothing. The Yeasayer at fork 9 can take a few seconds to deal. The pick outlasts a new journey, and
isn't saved.

## The save
Every move and mark is saved before you see its result, so you can quit at any time. With a save,
the game opens at the camp. Unless you give `--save FILE`, the save is the first of these whose
variable is set:

    $XDG_DATA_HOME/island-of-lying-guides/save
    %LOCALAPPDATA%\island-of-lying-guides\save
    $HOME/.local/share/island-of-lying-guides/save

Missing folders are made. If the save can't be written, the screen says so, play goes on, and `q`
asks first. If the file can't be read as a save, or another game is using it, the game says which,
leaves it alone and exits with 1.

## How sure is it?
**Proved**
- A case has exactly one safe path, and each guide has a different posted pattern. Asking, nudging
  and walking change neither.
- The words of a guide's pattern, read strictly, leave none of their answers open, and every answer
  is the one that those words call for. The proof takes the meaning of each sentence from
  src/wording.stet, which was written by hand. That the words reach the screen is only tested.
- A question that the fork allows is answered exactly when there's one left, and uses up one. A
  refused question uses up none, and nor does a draft or a nudge.
- A sure plan, put to the guides one question at a time, is never refused, and leaves exactly one
  path open, which is the safe one.
- Whatever a nudge offers is the first step of a sure plan, and the search for one gives up only if
  there's none. For the explanation's advice, it finds the last point at which there was one.
- A path is found to be ruled out only if no assignment of the patterns fits the answers with that
  path safe. The argument then has a case for every assignment, and each case is true. When a path
  is found possible, the example does fit. These proofs stop before anything is put into words.
- A path earns a star exactly when the answers left only that path and no nudge was taken at that
  case. A lantern is lost exactly on a wrong turn, and never by taking the only path that's left.
  The journey ends when the third is lost or the ninth fork is passed, and no fork is skipped.
- A journey counts as under way from its first question, nudge or walk until it ends. That `j` then
  asks before giving it up is only tested.
- A game that opens from a save has the journey, marks, best journey and tallies that it read there,
  and those are what it puts in a save. The exception is `--seed`, which can replace only a journey
  that isn't under way. The checks on a saved case refuse no real one, and change nothing in it.
  Turning a save into bytes and back, and the file itself, are only tested.
- The best journey changes only when the ninth fork is passed, and is then the better of the old one
  and this one, by stars and then lanterns.
- A practice case has its fork's allowance. It adds one to that fork's tried count at its first
  question, walk or nudge that suggests something. It adds one to the proved count exactly when the
  answers left only the path taken and there was no nudge. Dealing and leaving change no tally.
- While a pattern is picked, any practice case that's dealt posts it and the fork's own pattern, and
  nothing else that a journey hasn't met by then. It has the fork's number of guides and paths. That
  a case is dealt at all, and how many patterns it posts, are only tested.
- Picking a pattern replaces the pick, or clears it if it's the same. Dealing, playing and leaving a
  case keep the pick, and so does a new journey. Neither picking nor a refused deal uses up a case.
  Which key picks what, and when, is only tested.
- Two games at a fork that differ only in their secrets and seeds give the board the same things to
  draw. That stays so after any move, until an answer differs or a path is walked. The proof doesn't
  cover the view's own code, which picks the screen, handles `?`, `q` and Tab, and calls the board.

**Enforced by the compiler**
- The code that draws a fork, and the code that writes a wrong turn's explanation, are given neither
  the case nor the seed.
- The code that deals, plays and draws a practice case is given no journey, and the code that draws
  the camp is given no case.
- A journey's code can't ask for a case with a picked pattern.
- The view can ask a question, walk a path or get a nudge only in answer to a key that was pressed.
  It still holds the whole game and its seed, and that it gives nothing else away is only tested.

**Checked whenever a case is made, or read from a save**
- There's a sure plan within the allowance: one that finds the safe path whatever the secret is. The
  game finds it and plays it against every possible secret. It's proved that this misses no secret,
  and that no case can exist without passing.

**Only tested**
- Every stage can always produce a case, and its par is the fewest questions that are sure to be
  enough. So can every pick at every fork but the Parrot at the fifth, at par or one question above.
  The tests win every case that can be generated, with any pick or none.
- With no pick, or the fork's own, seed 1 deals the same practice case at each fork as it did before
  there were picks. A journey has the same cases whatever is picked, and the pick isn't in the save.
- Secrets are drawn evenly, and apart from the guides' personalities. Each is tested at one stage.
- A seed gives the same cases whatever the player did at earlier forks. It's tested up to the sixth.
- The keys can make every question that a plan may need.
- The explanation's words. For sample cases at every stage, a test reads each sentence back and
  checks it against a separate model of the guides.
- The screen shows the posted patterns, the answers and the questions left. For sample cases at
  every stage, other secrets that fit the answers give the same text and styles, and the same
  explanation of a wrong turn.
- At 80 by 24, any patterns that a fork can post are shown whole, with both halves of each rule and
  the notebook's marks beside them.
- A capital does just what its small letter does, `Q` included. It's tested for every letter on each
  kind of screen, in the dialog and in a window that's too small.
- A game that's restarted after every move plays as one that never stops, and a save from the first
  release still opens. A save that's cut short or has any one bit changed is refused.
- A result that's shown with no warning is in the save, through a kill, a power cut or a failing disk.
  Of two games on one file, only one plays. A script kills the built game after each of nine forks.
- Practice leaves the journey as it was, and looks the same whatever the journey's secret is. At the
  first fork, its cases match the journey's about as often as chance would have it. No practice case
  or explanation speaks of a star or a lantern.
- The camp, which fits at 80 by 24, the warning that the game isn't being saved, and when `q` asks
  first.
- The ending is true of the journey, for every mix of crossings and lanterns.
- The notebook, the help page, and how stars and lanterns are shown.

## The code
| In src/ | |
|-|-|
| guides, fork | The patterns and questions, and what follows from the answers |
| wording, proofs/ | What the posted words mean, and the longer proofs |
| solver, case, climb | Finding a sure plan, holding the secret, and generating each stage's cases |
| explain, debrief | The reasoning after a turn, and its wording |
| journey, practice, desk, draft, notebook, app | The state of a game |
| save, save_file, keeper | A save's bytes, its locked file, and when it's read and written |
| people, places, words, story | Personalities, names and prose |
| view, board, camp, island, page, ink, main | Keys and drawing |
