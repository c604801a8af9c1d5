# Island of Lying Guides
A game of deduction for the terminal. At each of nine forks, a few guides know which path is safe,
and each lies in one of the posted patterns. You have only so many questions, but careful ones are
always enough.

    stet build
    tmp/main              # a random island
    tmp/main --seed 1     # the same island every time

It needs a UTF-8 terminal of at least 80 columns by 24 rows.

## Playing
| Keys | |
|-|-|
| `a` `1` Enter | Ask guide A, "Is path 1 safe?" |
| `a` `b` `1` Enter | Ask guide A, "Would B say path 1 is safe?" |
| `a` `b` `l` Enter | Ask guide A, "Is B the Liar?" Each pattern has its letter. |
| `g` `1` Enter | Go down path 1. |
| Backspace, Esc | Take back the last key, or all of them. |
| Arrows, Space, `x` | Move in the notebook, change a mark, or cross out. |
| `n` | Get a nudge toward a sure question, and give up this fork's star. |
| `?`, `q` | Help, and quit. |

Prove a path safe before you take it, and you earn a star. A wrong turn costs one of your three
lanterns, and is explained from what you heard. Each fork brings a new pattern, and the questions to
spare run down from two to none.

## How sure is it?
**Proved**
- A case has exactly one safe path, and asking a question never changes it or who follows which
  pattern. Each guide has a different posted pattern, and every answer comes from that pattern.
- A question that the fork allows is answered exactly when there's one left, and uses up one. A
  refused question uses up none.
- A path is called ruled out only if no assignment of the patterns fits the answers with that path
  safe. When it's called possible, the example that's given does fit.
- If the answers leave only one path, that path is safe.

**Checked whenever a case is made**
- Some line of questioning finds the safe path within the allowance, whatever the secret is. The
  game finds such a plan and plays it against every possible secret. It's proved that this misses no
  secret, and that no case can exist without passing.

**Only tested**
- Each pattern behaves as it's worded. The proofs take the patterns' code as given, so it's compared
  with a separate model.
- Every stage can always produce a case. The tests win every case that can be generated.
- The keys can make every question that a plan may need.
- The explanation's argument by cases, its advice on what to ask, and all of its wording. The code
  that writes it isn't given the secret.
- The screens, the notebook, stars and lanterns.

## The code
| In src/ | |
|-|-|
| guides, fork | The patterns and questions, and what follows from the answers |
| solver, case, climb | Finding a sure plan, holding the secret, and generating each stage's cases |
| explain, debrief | The reasoning after a turn, and its wording |
| journey, draft, notebook, app | The state of a game |
| people, places, words, story | Personalities, names and prose |
| view, board, island, page, ink, main | Keys and drawing |
