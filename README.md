# Island of Lying Guides
A game of deduction for the terminal. At each of nine forks, a few guides know which path is safe,
and each lies in one of the posted patterns. You have only so many questions, but careful ones are
always enough.

    stet build
    tmp/main              # a random island
    tmp/main --seed 1     # the same island every time

It needs a UTF-8 terminal of at least 80 columns by 24 rows.

## Playing
| Keys | |
|-|-|
| `a` `1` Enter | Ask guide A, "Is path 1 safe?" |
| `a` `b` `1` Enter | Ask guide A, "Would B say path 1 is safe?" |
| `a` `b` `l` Enter | Ask guide A, "Is B the Liar?" Each pattern has its letter. |
| `g` `1` Enter | Go down path 1. |
| Backspace, Esc | Take back the last key, or all of them. |
| Arrows, Space, `x` | Move in the notebook, change a mark, or cross out. |
| `n` | Get a nudge toward a sure question, and give up this fork's star. |
| `?`, `q` | Help, and quit. |

Capitals work too, so Caps Lock makes no difference.

Prove a path safe before you take it, and you earn a star. A wrong turn costs one of your three
lanterns, and is explained from what you heard. Each fork brings a new pattern, and the questions to
spare run down from two to none.

## How sure is it?
**Proved**
- A case has exactly one safe path, and each guide has a different posted pattern. Asking, nudging
  and walking change neither.
- The words of a guide's pattern, read strictly, leave none of their answers open, and every answer
  is the one that those words call for. The proof takes the meaning of each sentence from
  src/wording.stet, which was written by hand. That the words reach the screen is only tested.
- A question that the fork allows is answered exactly when there's one left, and uses up one. A
  refused question uses up none, and nor does a draft or a nudge.
- A sure plan, put to the guides one question at a time, is never refused, and leaves exactly one
  path open, which is the safe one.
- Whatever a nudge offers is the first step of a sure plan, and the search for one gives up only if
  there's none. For the explanation's advice, it finds the last point at which there was one.
- A path is found to be ruled out only if no assignment of the patterns fits the answers with that
  path safe. The argument then has a case for every assignment, and each case is true. When a path
  is found possible, the example does fit. These proofs stop before anything is put into words.
- A path earns a star exactly when the answers left only that path and no nudge was taken at that
  case. A lantern is lost exactly on a wrong turn, and never by taking the only path that's left.
  The journey ends when the third is lost or the ninth fork is passed, and no fork is skipped.
- A journey counts as under way from its first question, nudge or walk until it ends. That `q` then
  asks before quitting is only tested.
- Two games at a fork that differ only in their secrets and seeds give the board the same things to
  draw. That stays so after any move, until an answer differs or a path is walked. The proof doesn't
  cover the view's own code, which picks the screen, handles `?` and `q`, and calls the board.

**Enforced by the compiler**
- The code that draws a fork, and the code that writes a wrong turn's explanation, are given neither
  the case nor the seed.
- The view can ask a question, walk a path or get a nudge only in answer to a key that was pressed.
  It still holds the whole game and its seed, and that it gives nothing else away is only tested.

**Checked whenever a case is made**
- There's a sure plan within the allowance: one that finds the safe path whatever the secret is. The
  game finds it and plays it against every possible secret. It's proved that this misses no secret,
  and that no case can exist without passing.

**Only tested**
- Every stage can always produce a case, and its par is the fewest questions that are sure to be
  enough. The tests win every case that can be generated.
- Secrets are drawn evenly, and apart from the guides' personalities. Each is tested at one stage.
- A seed gives the same cases whatever the player did at earlier forks. It's tested up to the sixth.
- The keys can make every question that a plan may need.
- The explanation's words. For sample cases at every stage, a test reads each sentence back and
  checks it against a separate model of the guides.
- The screen shows the posted patterns, the answers and the questions left. For sample cases at
  every stage, other secrets that fit the answers give the same text and styles, and the same
  explanation of a wrong turn.
- At 80 by 24, any patterns that a fork can post are shown whole, with both halves of each rule and
  the notebook's marks beside them.
- A capital does just what its small letter does, `Q` included. It's tested for every letter on each
  kind of screen, in the dialog and in a window that's too small.
- The ending is true of the journey, for every mix of crossings and lanterns.
- The notebook, the help page, and how stars and lanterns are shown.

## The code
| In src/ | |
|-|-|
| guides, fork | The patterns and questions, and what follows from the answers |
| wording, proofs/ | What the posted words mean, and the longer proofs |
| solver, case, climb | Finding a sure plan, holding the secret, and generating each stage's cases |
| explain, debrief | The reasoning after a turn, and its wording |
| journey, draft, notebook, app | The state of a game |
| people, places, words, story | Personalities, names and prose |
| view, board, island, page, ink, main | Keys and drawing |
