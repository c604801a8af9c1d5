# Notes

## Rules that must always hold
1. Every fork has exactly one safe path, and it doesn't move while I'm there.
2. I can always find it within the allowance by careful questioning, whoever follows which pattern
   and without luck.
3. Each guide follows one posted pattern, as it's worded, from my first question to my last. The
   words on the screen are enough to work out every answer that such a guide gives.
4. I get exactly the questions I was allowed, and only a question that's answered uses one up.
5. After a wrong turn, the explanation uses only what was posted and what I heard. It never says
   that I could have known when I couldn't, and it admits it when the answers left the matter open.
6. Until I commit to a path, nothing on the screen gives the secret away except the answers. It's
   enough that tests check that the view gives nothing else away, so long as README.md says so.
7. I earn a star exactly when my answers left only the path I took and I had no nudge at that case.
   I lose a lantern exactly when I take a wrong turn. Practice earns and costs neither.
8. `Q` and `q` always do the same thing.
9. While saving works, stopping and starting again never changes my journey. I get back no question,
   nudge or lantern, I lose no star, and the safe path doesn't move.
10. Neither practice nor a pick ever changes my journey or its cases, or tells me anything about its
    secrets.
11. The game leaves a file untouched if it can't be read as a save, if another running game is using
    it, or if it holds anything but what this game last read or wrote there. README.md gives the
    limit for a change that's made at the very moment of saving.
12. While a pattern is picked, I'm never dealt a practice case that doesn't post it.
13. When `q` quits without asking, all that I have to lose is in the save.
14. A save that's there is never taken for no save. So a folder that can't be looked into is refused
    with exit 1, even if it's empty, and so is a link out of the game's folder that leads to nothing.

## Other rules

### Cases
- A case's one answer is its safe path. Who follows which pattern may stay unknown.
- The Seesaw, Wary, Rival, Touchy, Fox and Mimic always lie at the stated times, and tell the truth
  at all others. Both halves are posted at the fork, and on the page after a right or wrong turn.
  At the fork, those patterns are marked with `*`, and share the second half as a footnote.
- "After someone else has been honest" means the answer just before.
- Guides don't answer questions about themselves.
- Patterns start afresh at each fork. An answer that a guide only imagines, for "Would B say…",
  isn't one of B's answers, and doesn't count as the answer just before.
- A guide's personality is drawn apart from their pattern, and only changes the wording.
- From the fifth fork on, one more pattern may be posted than there are guides. The screen says so.
- The allowance is the fewest questions that are sure to be enough, plus the fork's spare ones. On a
  journey, that fewest number never falls from one fork to the next.
- A nudge that has no sure way to offer costs nothing. Any other costs the star, even when the
  answers have already proved the path, since working out what they prove is the puzzle.
- The notebook has no effect on the game, and is cleared for each case.

### Explanations
- The explanation of a wrong turn names the safe path only if the answers proved it. Who followed
  which pattern is revealed only after a right turn.
- After a right or a wrong turn, if any step points to #2 or later, the page says once, before its
  first step, "Each step takes the earlier answers as you heard them." Otherwise it doesn't.

### Journeys
- A seed fixes each fork's first case, and those that follow wrong turns there, whatever was done at
  earlier forks.
- A journey reaches the ship at its ninth safe walk, before that explanation is left.
- The island that `--seed` offers at the camp is the next new journey of that run, whether `j` or the
  ending's Enter starts it. The offer isn't saved.
- The camp never shows the number of a journey's island, since that would lead to its secrets.

### Practice
- Practice cases go on from where the save left them, so neither a restart nor `--seed` deals the
  same ones again. One may match the journey's case by chance, since avoiding that would be a clue.
- Without `--seed`, practice starts from a random seed of its own, and not from the island's.
- A pick changes how many questions it takes to be sure only for the Yeasayer at fork 1, the
  Yeasayer, Fox or Parrot at fork 2, Honest at fork 5, and the Rival, Yeasayer or Parrot at fork 6.
  Those eight take one more, out of the usual allowance.
- Patterns are posted in the order that a journey meets them, whichever one is picked.
- When a fork can't be dealt with the pick, the camp says so until the pick changes, a case is dealt
  or Tab is pressed. That uses up no practice case.

### Saving and quitting
- A journey is saved as soon as it starts, so a game that's quit at once still opens at the camp.
- The notebook's cursor is saved with its marks. A question that was only typed or suggested isn't,
  and nor is a practice case or its explanation.
- A save that failed is tried again before every key, so if that works at `q`, the game just quits.
- While saving fails, `q` asks first unless there's nothing at all to lose: no journey under way or
  ended, no best journey and no tally.
- If a save works while `q` is asking, the dialog says so. If saving then fails again, `q` asks anew.
- Ctrl-C quits at once, even while saving fails.
- A save that's empty, cut short or changed in any way can't be read as a save.
- With no `--save` and no home folder, the game plays on, and says that it isn't being saved.

### Keys and screens
- A key that isn't on offer does nothing, and Enter does what the prompt shows.
- Tab and the help page keep the journey's half-typed question.
- The help page is the same everywhere, so it speaks of stars and lanterns even during practice.
- In a window that's too small, the game asks for a larger one, and takes no moves.
