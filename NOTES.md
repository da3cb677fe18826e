# Notes

## Open questions
- **What does her log look like?** SPEC.md names no tracker, so the log is a CSV of our own, which README.md describes.
- **Is related browsing "ambiguous" when it lies between two different clients?** We say yes. A shared word is too weak to choose between them, so it's shown as a hint and she decides.
- **Who gets a minute in which she changes clients?** We read "no minute" as a minute on the clock. The first client keeps its seconds, and the second starts at the next full minute.
- **What is "the time worked" that rounding can't exceed?** We take the strictest reading: only the time that's assigned to clients that day, without doubtful stretches or interruptions.

## Rules that must always hold
1. No minute of mine is billed to two clients.
2. Rounding never makes my day longer than the time I worked.
3. A file that's saved in the background doesn't count as my attention.
4. Unclear work between two different clients stays unassigned until I decide.
5. Time when I was away is never billed, and none of my time at the computer goes missing.
