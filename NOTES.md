# Notes

## Open questions
- May a person's name spell out another person, as in `Wren's mother`? The rule for heading lines
  covers callings and objects, so it's taken that it may, though she could be a guest without Wren.
- Does a bridge fit if the hero turns back home, and "on the way" meets someone, or "meanwhile" a
  newcomer watches the road for her? It's taken that it does, so those among the six are unchanged.

## Rules that must always hold
1. No grafted event uses a person who is gone, in its words or in its consequences.
2. No grafted event uses an object that its user doesn't have, or uses up one that nobody has.
3. A role keeps the same character throughout its branch, and no character plays two roles in it.
   No two of a branch's objects become the same one.
4. Grafting never changes a word of the other branches, or of the opening that it grows on.
5. The first event of each of the six tales can bear five different endings, and each reads as a
   whole story. Five is no limit. One ending under two castings is still one ending.
6. A bridge is one short event, and it's there only if something is missing, if only a goodbye.
7. The cast and the bridge that `graft` reports are those in the story that `read` prints.
8. Every planted tale and every graft passes the same check, and no file or join crashes the program.
9. No story has two people, or two objects, with the same name, whatever its case and however its
   quotes, accents and spaces are typed.
10. Planting never changes a word of an earlier graft or tale. A refused `plant` or `save` changes
    nothing, and `save` never replaces a file.
11. A saved tale, renamed and planted, reads and grafts just as its original does.
12. A grafted story has every kept event of its branch, in order, and nothing of the event left out.
    A role or an object that only that event called for isn't cast, reported or found.
13. No bridge contradicts where anyone is or has been, who has the prize, or who plays the rival.
14. A tale plants, and gets its capitals, the same way with straight or curly quotes.

## Other rules
- Any tale, planted or one of the six, can be cut or give a branch. A graft can't be cut again.
- A tale's people, objects and deeds are its own, even if another tale has the same keys and names.
- Speaking of an object isn't using it, though someone has to have it. Someone is gone, or an object
  used up, from the end of that event. An ending may pass over what the opening stressed.
- A cut keeps at least the first event and drops at least the last. A branch never includes its
  tale's first event, comes from another tale, and can't be grafted twice at the same cut.
- A branch may leave out one event, after its first and before its last. Two branches are the same
  only if their tale, their first event and what they leave out are. `cut` offers only whole ones.
- If an event after the one left out needs something that the kept events before it rule out, the
  join is refused, naming that need.
- Someone whom the words introduce has appeared, even if no `then:` line gives them a place. They can
  play no role at a cut that leaves them so.
- Roles go to the trunk tale's own people, including those who haven't appeared by the cut. If that
  whole tale has nobody of a role's part, the branch's own character plays it as a guest.
  Of the castings that take, the gardener uses the one that most often casts like for like.
  In a tie, the earlier role goes to whoever appeared first, so the elder may turn thief.
- A role that the branch introduces needs someone who hasn't appeared yet. The bridge
  introduces any other stranger, where the kept events need them. If they don't say, it's where the
  role stood in its own tale as the branch began, or else where the event left out put them.
- The hero and the rival play no other role. If the hero is gone, the friend takes over. If the
  rival is gone, someone we've met may take over, but only by stealing the prize in the bridge.
- The prize, the places and the trouble at home are always the trunk's. Another object that the
  branch starts with is replaced by one of its kind, if its user has one to spare: the first to have
  appeared. If not, the bridge finds it, "under a hedge" if none of the six tales has that kind.
- A casting that would give two people or two objects one name doesn't take, and its refusal gives
  the name. Only those who are in the grafted story count.
- Someone who is gone never returns, and what they held goes with them.
- A bridge has three sentences at most. It can move people, bring in strangers, find objects, have
  the prize stolen again, and say goodbye to a companion who has no role. It never wins the prize
  for the hero, or makes up a deed that the branch looks back on.
- A companion is anyone on the road, or a friend who has ever been away from home. Companions have
  "come quite far enough" only if they've all traveled and are with the hero. Otherwise they stay put.
- A bridge's words go by how things stand, and have a plainer form where the usual one wouldn't fit.
  A hero loses heart only without the prize. Word of help never comes from the rival, or once the
  hero or the prize is home. Nobody watches the road for a hero who stays at home.
- A stranger falls in with the hero only while she's traveling, and otherwise waits beside the road.
  He comes into the lair behind her only if she's there, and his role came with the hero in its own
  tale. Otherwise, or if the role began at the lair, he's just there. Then, or if he waits, he gives
  no excuse. An object's hiding place is the same wherever its finder is.
- Commands ignore case and extra spaces, except within a file's name. A mistaken one gets advice,
  and changes nothing.
- A saved tale has its file's lines, without comments or extra spaces. A saved graft has no blank
  line at its end. If the disk fails once a file is in place, `save` says `Saved FILE.` with a warning.
- The titles of a tale and of its events, and a deed's name, aren't searched for a spelled-out name.
- A heading line may have 300 characters after its label, and an event's words 5,000. They're code
  points as written, with each run of spaces or line breaks as one space, and none at either end.
  An `event:`, `needs:` or `then:` line has no limit. A file of over 100 MB gets advice.
- A line that can't be understood, repeats something, is too long or is one too many is blamed
  itself. So is a heading line that spells out a name or has a `<`, and the declaration of someone
  who never appears. Anything wrong in an event's words is blamed on the `event:` line.
- Files on the command line don't answer `Planted …`, since the welcome lists them.
- A faulty file gets one message, for the first fault found. On the command line, it or a file that
  can't be read ends the program with status 1, before anything is printed on standard output.
- With ten of the largest tales planted, `cut` answers within five seconds.
