# Notes

## Open questions about the spec
- **What is a "safe" order?** We take it to mean that the power could fail again during or after any step, and a textbook recovery of that disk would still reach the right balances. So one shortcut is refused although its final balances are right: jumping a page's stamp over an uncommitted change that the page never got. A second recovery would undo that change, and take money that was never paid.
- **Which trap does a shrunken exercise keep:** the difficulty that was chosen, or the mistake that the student made? We keep the difficulty always, and the mistake too whenever the crashed disk invites it.
- **Which language?** The students are in Bogotá, but the spec is in English and names none. The trainer speaks English.

## Rules that must always hold
1. I can solve every exercise from what the screen shows me.
2. I'm never marked wrong for a safe step, in whatever order I work.
3. I'm stopped at the first step that would lose or corrupt data, and that step changes nothing.
4. I'm told that I've finished only when every account holds its opening balance plus its committed changes.
5. What I'm told about a mistake is true of the disk in front of me.
6. The same seed always gives me the same exercise.
7. A shrunken exercise is smaller, and still has the trap.
