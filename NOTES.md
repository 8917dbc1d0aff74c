# Notes

## Rules that must always hold
1. No grafted event uses a person who is gone, in its words or in its consequences. None uses an
   object that its user doesn't have, or uses up one that nobody has.
2. A role keeps the same character throughout its branch, and no character plays two roles in it.
   No two of a branch's objects become the same one.
3. Neither grafting nor planting changes a word of an earlier graft or tale, or of the opening that a
   branch grows on. A mistaken command or a refused `plant` or `save` changes nothing, and `save`
   never replaces a file.
4. The first event of each of the six tales can bear five different endings, and each reads as a
   whole story. Five is no limit. One ending under two castings is still one ending.
5. A bridge is one event of three sentences at most, and it's there only if something is missing, if
   only a goodbye. It never contradicts where anyone is or has been, who has the prize, or who plays
   the rival.
6. A grafted story has every kept event of its branch, in order, and nothing of the event left out.
   A role or an object that only that event called for isn't cast, reported or found.
7. The cast and the bridge that `graft` reports are those in the story that `read` prints.
8. Every planted tale and every graft passes the same check, and no file or join crashes the program.
9. No story has two people, or two objects, with the same name, whatever its case and however its
   quotes, accents and spaces are typed.
10. A saved tale, renamed and planted, reads and grafts just as its original does.
11. A tale plants, and gets its capitals, the same way with straight or curly quotes.

## Other rules

### Cuts and joins
- A cut keeps at least the first event and drops at least the last. A branch comes from another tale,
  and never includes that tale's first event. A graft can't be cut again.
- A tale's people, objects and deeds are its own, even if another tale has the same keys and names.
- Someone is gone, or an object used up, from the end of that event. An ending may pass over what the
  opening stressed.
- If an event after the one left out needs something that the kept events before it rule out, the
  refusal names that need.
- If a casting would give two people or two objects one name, the refusal gives the name. Only those
  who are in the grafted story count.

### Casting
- Roles go to the trunk tale's own people, including those who haven't appeared by the cut. Of the
  castings that take, the gardener uses the one that most often casts like for like. In a tie, the
  earlier role goes to whoever appeared first, so the elder may turn thief.
- Someone whom the words introduce has appeared, even if no `then:` line gives them a place. They can
  play no role at a cut that leaves them so. A role that the branch introduces needs someone who
  hasn't appeared yet.
- The hero and the rival play no other role. If the hero is gone, the friend takes over. If the
  rival is gone, someone we've met may take over, but only by stealing the prize in the bridge.
- The prize is always the trunk's. Another object that the branch starts with is replaced by one of
  its kind, if its user has one to spare: the first to have appeared. If not, the bridge finds it. Its
  hiding place goes by its kind alone, and is "under a hedge" if none of the six tales has that kind.

### Bridges
- A bridge can move people, bring in strangers, find objects, have the prize stolen again, and say
  goodbye to a companion who has no role. It never wins the prize for the hero, or makes up a deed
  that the branch looks back on. A full stop in an excuse doesn't add to its count of sentences.
- Its words go by how things stand, and have a plainer form where the usual one wouldn't fit. A hero
  loses heart only without the prize. Word of help never comes from the rival, or once the hero or
  the prize is home. Companions have "come quite far enough" only if they've all traveled and are
  with the hero, and otherwise they stay put.
- It introduces any stranger whom the branch doesn't, where the kept events need him. If they don't
  say, it's where the role stood in its own tale as the branch began, or else where the event left
  out put him.
- A stranger falls in with the hero only while she's traveling, and otherwise waits beside the road.
  Nobody watches the road for a hero who stays at home. A hero who turns back home in the bridge is
  traveling, so she may meet someone "on the way", and "meanwhile" a newcomer may watch for her.
- A stranger comes into the lair behind the hero only if she's there, and his role came with the hero
  in its own tale. Otherwise, or if the role began at the lair, he's just there. Then, or if he waits,
  he gives no excuse.

### Commands and files
- Commands ignore case and extra spaces, except within a file's name. A mistaken one gets advice.
- A saved tale has its file's lines, without comments or extra spaces. A saved graft has no blank
  line at its end. If the disk fails once a file is in place, `save` says `Saved FILE.` with a warning.
- A person's name may spell out another person, as in `Wren's mother`. Nor are the titles of a tale
  and of its events, or a deed's name, searched for a spelled-out name.
- A faulty file gets one message, for the first fault found. A line that can't be understood, repeats
  something, is too long or is one too many is blamed itself. So is a heading line that spells out a
  name or has a `<`, and the declaration of someone who never appears. Anything wrong in an event's
  words is blamed on the `event:` line.
- Files on the command line don't answer `Planted …`, since the welcome lists them. One that is
  faulty or can't be read ends the program with status 1, before anything is printed on standard
  output.
