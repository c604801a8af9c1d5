# Reviews
The three bugs below have since been fixed, and the owner has settled the questions.

## 2027-01-06, at 3aa3bd7
Two bugs, both in how the save's file is handled. None was found in the puzzles or the picks.

### What was tried
All of it was on the built program, in a terminal.
- Three practice cases for each of the 89 pairs of fork and pick that deal: one by nudges, and two
  by random questions. The postings, answers, verdicts and tallies all agreed with a separate model
  of the guides, written from the posted words.
- A whole journey, killed and restarted after each fork, with picked practice in between.
- Keys in both dialogs, keys in bursts, pasted text, bytes that aren't UTF-8, 9,000 random keys,
  windows from 0 by 0 to 500 by 200, the largest and smallest seeds, and signals during a deal.
- Saves that were empty, cut short, added to, in use, unwritable, reached through links, or removed
  or replaced during a game. Odd `--save` paths, and each of the three data folders.

### Bug 1: a file that's copied over the save during a game is destroyed, with no warning
**Input.** Neither B nor S exists at first.
1. Start with `--seed 1 --save B`. Press Space, `a b 1 Enter`, `g 2 Enter`, Space and `q`. B is now
   a backup at fork 2, with a star.
2. Start with `--seed 2 --save S`, and press Space.
3. In another terminal, restore the backup with `cp B S`.
4. In the game, press `a 1 Enter` and `q`. Start again with `--save S`.

**Right answer.** After the question, the screen says that the game isn't being saved, and S still
holds the backup. NOTES.md: "If some other file takes the save's place during a game, it's left
alone, and the screen says that nothing is saved." The game does just that if the file is put there
by `mv`.

**What it did.** It showed no warning, and wrote over S. The camp then showed fork 1 with 0 stars.
With `echo my notes > S` as step 3, the notes were overwritten too, which breaks rule 11: a file
that can't be read as a save is left untouched.

### Bug 2: a save that's a link out of the game's folder is ignored, and nothing is saved
**Input.** HOME is an empty folder, and XDG_DATA_HOME and LOCALAPPDATA aren't set.
1. Start with `--seed 1`. Press Space, `a b 1 Enter`, `g 2 Enter`, Space and `q`.
2. Move the save to another folder and link to it, as one would to sync it:

       cd "$HOME/.local/share/island-of-lying-guides"
       mkdir "$HOME/sync" && mv save "$HOME/sync/" && ln -s "$HOME/sync/save" save

3. Start with no options.

**Right answer.** The camp opens at fork 2 with 1 star, since README.md says "With a save, the game
opens at the camp", and the file is a good save that its user can read and write. If the game won't
follow the link, README.md has it say that the file can't be read, and exit with 1.

**What it did.** It opened as if there were no save: the help page, and then a new journey at fork 1
with 0 stars. The screen said "The game isn't being saved: access is denied", and nothing about the
journey that it hadn't read. The old save was unharmed. A relative link did the same, and so did
giving the link's own path to `--save`. These all worked: a link within that folder, a link in place
of the whole folder, and `--save` with a link that's somewhere else.

### For the owner to decide
- **Should `q` check that the save is still there?** If the save is removed, emptied or replaced by
  `mv` after the last move, there's no warning until the next move or mark. Tab shows none, and `q`
  quits at once, so the journey, best journey and tallies are gone.
- **Should Ctrl-C ask first while saving fails, as `q` does?** It quits at once, and the journey is
  lost.
- **Is it all right that the Parrot can't be practiced at fork 5?** As NOTES.md says, `5` deals
  nothing, and the camp says why. No other pair of fork and pick was refused.
- **Is the wait for the Yeasayer at fork 9 all right?** Over 40 deals it was about 0.6 s as a rule,
  and 1.9 s at most. The screen doesn't say that the game is working meanwhile.

## 2027-01-06, a second review, at 36dc014
One small bug, in how a key is read. None was found in the explanations, the endings or the notebook.
The code hasn't changed since the review above, so its two bugs still stand.

### What was tried
All of it was on the built program.
- 804 practice explanations, at random forks with random picks, 480 of them after a wrong turn. Each
  was read off the screen, and its verdict, examples and steps agreed with a separate model of the
  guides. So did 589 pieces of advice on what to ask. No nudge or explanation took over 0.3 s.
- Eight whole journeys on one save, with wrong turns, nudges and luck, which reached every ending.
  The game was killed and restarted at each explanation, new case and ending, and came back to the
  same screen. The best journey was right after each.
- Every notebook cell at every fork, in six window sizes on either side of the layout's changes.
  Scrolling, one dialog over the other, and dialogs in a window that's too small.
- Ctrl-Z with `fg`, `bg` and `kill`, a closed terminal, no terminal, several values of TERM, other
  codes for Enter and Backspace, and bad options.
- 150 kills during a stream of saves, and 1,500 second games started while the first kept saving.
  The save always opened, no stray file was left, and every second game was refused.
- Data folders that were empty strings, relative, or reached through `..`, and the save's folder
  removed or renamed during a game.

Not tried: saves blocked by file permissions, disks with no locks, and Windows.

### Bug 3: Backspace does nothing in a terminal that sends it as Ctrl-H
**Input.** Use a terminal whose Backspace key sends the byte 0x08, and says so by `stty erase ^H` or
by TERM=vt100. In any other terminal, Ctrl-H sends that byte. S doesn't exist.
1. Start with `--seed 1 --save S`. Press Space and `a b 1 Enter`, which proves path 2.
2. Press `g 1` by mistake. The screen offers "Backspace undo".
3. Press Backspace, `2` and Enter.

**Right answer.** The traveler takes the Cove and earns a star, since README.md and the help page say
that Backspace takes back the last key. That's what happens where the key sends 0x7F.

**What it did.** It ignored Backspace, and then `2`. The prompt stayed at "Take the Reef?", and Enter
took the Reef and lost a lantern. A player who notices the prompt can get out by Esc.

### For the owner to decide
- **Should a key that isn't on offer be ignored without a word?** Enter then acts on the earlier
  choice, which the prompt does show. `g 1 g 2 Enter` walks path 1, and `n b 2 Enter` spends a
  question on the nudge's suggestion, and not on the one that was typed.
- **Should an explanation point to the first answer that doesn't fit?** It may point to a later one,
  and take the earlier answers as heard, even where the supposed guides couldn't have given them.
  The reasoning is sound, but 84 of the 947 steps would look wrong to a player who replays the talk
  from the first answer. With `--seed 1` and no save, press Tab, `p`, `1`, `a b 2 Enter` (No),
  `b 1 Enter` (Yes) and `g 1 Enter`. Were the Reef safe, it says, "No matter who follows which
  pattern, Basil would have lied at #2 and said No." But with Ada the Liar and Basil the Parrot, Ada
  would have said Yes at #1, and Basil would have repeated it.
