# Notes

## Open questions
- Is "five different endings" a promise or a limit? It's taken as a promise. There are six tales,
  so an opening can bear an ending from each of the other five, and nothing stops a sixth graft.
- Should the orchard outlast the program? The spec doesn't speak of saving, so nothing is saved.
  The same commands always grow the same stories.

## Rules that must always hold
1. No grafted event uses a person who is gone.
2. No grafted event uses an object that its user doesn't have.
3. A role keeps the same character throughout its branch, and no character plays two roles in it.
4. Grafting never changes a word of the other branches, or of the opening that it grows on.
5. One opening can bear five different endings, and each reads as a whole story.
6. A bridge is one short event, and it's there only if something is missing.
