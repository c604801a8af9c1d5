# Notes

## Open questions about the spec
- **What is a case's "one answer"?** It's taken to be the safe path. Careful questioning always
  singles that out, but may leave it unknown who follows which pattern.
- **Does "only after someone else has been honest" mean at any earlier time, or just before?** It's
  taken to mean the answer just before, and that guide then always lies.
- **Should the screen say that a guide who "lies only" at some point always lies there?** Every such
  pattern is taken that way, and sure plans depend on it. The player has to infer it.
- **May the explanation of a wrong turn say which path was safe?** Only if the answers proved it.

## Rules that must always hold
1. Every fork has exactly one safe path, and it doesn't move while I'm there.
2. I can always find it within the allowance by careful questioning, whoever follows which pattern
   and without luck.
3. Each guide follows one posted pattern, as it's worded, from my first question to my last.
4. I get exactly the questions I was allowed, and only a question that's answered uses one up.
5. After a wrong turn, the explanation uses only what was posted and what I heard. It never says
   that I could have known when I couldn't, and it admits it when the answers left the matter open.
6. Until I commit to a path, nothing on the screen gives the secret away except the answers.
7. I earn a star exactly when my answers left only the path I took and I had no nudge at that case.
   I lose a lantern exactly when I take a wrong turn.

## Other rules
- Guides don't answer questions about themselves.
- Patterns start afresh at each fork. An answer that a guide only imagines, for "Would B say…",
  isn't one of B's answers, and doesn't count as the answer just before.
- A guide's personality is drawn apart from their pattern, and only changes the wording.
- From the fifth fork on, one more pattern may be posted than there are guides. The screen says so.
- The allowance is the fewest questions that are sure to be enough, plus the stage's spare ones.
  That fewest number never falls from one fork to the next.
- A wrong turn leads to a new case at the same stage, and the third ends the journey. Who followed
  which pattern is revealed only after a right turn.
- A seed fixes each fork's first case, and those that follow wrong turns there, whatever was done at
  earlier forks.
- A lucky guess passes the fork, with no star. A nudge that has no sure way to offer costs nothing.
- The notebook has no effect on the game, and is cleared for each case.
- Nothing is saved, so `q` asks first from a journey's first question, nudge or walk until its end.
- In a window that's too small, the game asks for a larger one, and takes no moves.
