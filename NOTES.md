# Notes

## Open questions
- Is "five different endings" a promise or a limit? It's taken as a promise. There are six tales,
  so an opening can bear an ending from each of the other five, and nothing stops a sixth graft.
- Should the orchard outlast the program? The spec doesn't speak of saving, so nothing is saved.
  The same commands always grow the same stories.
- Does speaking of an object count as using it? It's taken not to, so a rival may want the prize
  back while the hero has it. Someone still has to have it.
- Is someone gone from the sentence that sends them away, or from the end of that event? It's taken
  to be the end, and the same for an object that's used up, so the Salt King can be "falling still".
  To check more finely, each tale would have to mark that moment, and tell acting from being named.
- Should a join be refused when the ending passes over something that the opening made much of? It
  isn't. After `cut slate 6`, `graft ember 6` has Monday dance with the Tallyman and never ask for
  Anselm, and after `cut spindle 6` no ending notices that thirty years have gone by. Refusing them
  would leave such cuts with few endings or none.

## Rules that must always hold
1. No grafted event uses a person who is gone, in its words or in its consequences.
2. No grafted event uses an object that its user doesn't have, or uses up one that nobody has.
3. A role keeps the same character throughout its branch, and no character plays two roles in it.
   No two of a branch's objects become the same one.
4. Grafting never changes a word of the other branches, or of the opening that it grows on.
5. One opening can bear five different endings, and each reads as a whole story. One ending under
   two castings is still one ending.
6. A bridge is one short event, and it's there only if something is missing, if only a goodbye.
7. The cast and the bridge that `graft` reports are those in the story that `read` prints.

## Other rules
- Only the six tales can be cut or give a branch. A graft can't be cut again.
- A cut keeps at least the first event and drops at least the last. A branch never includes its
  tale's first event, comes from another tale, and can't be grafted twice at the same cut.
- Roles go only to the trunk tale's own people, including those who haven't appeared by the cut.
  Of the castings that take, the gardener uses the one that most often casts like for like.
  In a tie, the earlier role goes to whoever appeared first, so the elder may turn thief.
- A role that the branch introduces needs someone who hasn't appeared yet.
- The hero and the rival play no other role. If the hero is gone, the friend takes over. If the
  rival is gone, someone we've met may take over, but only by stealing the prize in the bridge.
- The prize, the places and the trouble at home are always the trunk's. Another object that the
  branch starts with is replaced by one of its kind, if its user has one. If not, the bridge finds it.
- Someone who is gone never returns, and what they held goes with them.
- A bridge has three sentences at most. It can move people, bring in strangers, find objects, have
  the prize stolen again, and say goodbye to a companion who has no role. It never wins the prize
  for the hero, or makes up a deed that the branch looks back on.
- Commands ignore case and extra spaces. A mistaken one gets advice, and changes nothing.
