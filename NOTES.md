# Notes

## Open questions about the spec
- **What is a case's "one answer"?** It's taken to be the safe path. Careful questioning always
  singles that out, but may leave it unknown who follows which pattern.
- **Does "only after someone else has been honest" mean at any earlier time, or just before?** It's
  taken to mean the answer just before, and that guide then always lies.
- **May the explanation of a wrong turn say which path was safe?** Only if the answers proved it.

## Rules that must always hold
1. Every fork has exactly one safe path, and it doesn't move while I'm there.
2. I can always find it within the allowance by careful questioning, whoever follows which pattern
   and without luck.
3. Each guide follows one posted pattern, as it's worded, from my first question to my last.
4. I get exactly the questions I was allowed, and only a question that's answered uses one up.
5. After a wrong turn, the explanation uses only what was posted and what I heard. It never says
   that I could have known when I couldn't, and it admits it when the answers left the matter open.
6. Until I commit to a path, nothing on the screen gives the secret away except the answers.
