# Reviews

## 2027-01-07, after "Leave one event out of a branch"

Tried, in the built program:
- All 3,312 joins among the six tales and comb, whole and with each event left out. 879 take.
- 208,000 joins among random tales. None crashed. Each of the 77,000 stories had just its kept
  events, in order, and everyone reported was in it and was introduced before being named.
- The edges of M and of both limits, a byte order mark, Windows line ends, and the program piped into
  itself. `plant` and `save` with links, folders and odd names, and `save` onto a named pipe.
- Ordinary prose (dialogue, curly quotes, abbreviations), names in heading lines, and the largest
  tales.

No file was lost or replaced, and nothing panicked. Below, comb is examples/comb.tale.

### Bugs, worst first

1. **A person who is gone acts in a graft, through a heading line.** Give comb the line
   `mending: the wind got up and Dob danced on the mill roof`. Plant it, and type `cut comb 2`,
   `graft spindle 4` and `read 1`.
   - Right: the tale or the join is refused, or Dob isn't in the ending. SPEC.md says that no grafted
     event uses a person who is gone, and README.md that spelling a name out is a mistake. NOTES.md
     says that only an event's words are searched, but this line is printed as part of them.
   - Seen: no warning. Dob is lost in the river, and thirty years later "the wind got up and Dob
     danced on the mill roof". Writing `<dob>` there also plants, and the story prints `<dob>`.
   - Likewise, with `excuse: owed Wren a favor` and the shears introduced as `Wren's old shears`,
     `cut bell 1` and `graft comb 3` put both in the bridge of a story that has no Wren.
2. **Sentences are misread, so an object can be used by someone who doesn't have it.** Make comb's
   last line `<dob> told Mr. Miller to hold <wren> back, and hid <comb>.`
   - Right: it's refused, as it is with "the miller" for "Mr. Miller". The sentence has named two
     people, so README.md asks for `by`, and it's Wren who has the comb.
   - Seen: it plants, and `cut bell 4`, `graft comb 3` and `read 1` tell that Pike "hid the tide
     bell", which Maren holds.
   - The other way round, the last line `<dob> said, “Good night.” <wren> put <comb> away.` should
     plant, as it does with straight quotes. It gets "<comb> doesn't say what happens to the wind comb".
3. **Around dialogue, a sentence that begins with a slot has no capital.** In comb's third event,
   write `"<hush> is asleep!" <hush> yawned, and` for `<hush> yawned, and`. Type `cut bell 4`,
   `graft comb 3` and `read 1`.
   - Right: `"The Salt King is asleep!" The Salt King yawned`. The author has to use a slot and has no
     way to ask for a capital. Her own tale, with Lord Hush, looks right.
   - Seen: `"the Salt King is asleep!" the Salt King yawned`.
   - Likewise, `“Good night.” <dob.they> went` prints `“Good night.” he went`, and
     `At 9 p.m. <dob.they> went` prints `At 9 p.m. He went`.
4. **A bridge has the hero on the way before she has left home.** Type `cut jug 1`,
   `graft bell 2 without 3` and `read 1`. The author saw this too, but no page mentions it.
   - Right: she meets Ambrose in a way that fits her being at home, or the join is refused. SPEC.md
     asks that each graft be readable as a whole story.
   - Seen: "On the way Suri fell in with a very large toad called Ambrose", and only in the next
     paragraph does she leave the last house and "set out along the dry riverbed". 36 grafts among
     the six tales and comb do this at a first event.
5. **`cut` takes over five seconds with ten tales that are within the limits.** Make tales a to j,
   each with a hero, a rival, five friends, a prize and eleven other objects, whose kind is the tale's
   name. Each person's and object's name is its tale's name, its one-letter key and 280 letters `é`.
   Event 1 introduces them all, and leaves the hero at home with the eleven objects, the friends on
   the road, and the rival at the lair with the prize. Fourteen more events need all of that, and say
   "They waited." Plant them, and type `cut a 1`.
   - Right: an answer within five seconds, as NOTES.md promises.
   - Seen: 11.6 s, and 10.8 s in a release. Such tales with short names take about 0.5 s.

### Known gaps that could hurt, for the owner to decide

- Leaving an event out can make even the six tales contradict themselves. With `cut bell 2` and
  `graft spindle 3 without 4`, Pike joins Maren, the next paragraph begins "Maren came alone", and he
  is never heard of again. That's just the ticket's use: sparing children the drowning. Should the
  join be refused or warned of, or the tale reworded?
- Only a whole name counts as spelled out. `Hush yawned` for `<hush> yawned` plants, and a graft on
  bell then has Hush in place of the Salt King. Yet with a friend called Will, the words
  `"Will it last?"` are refused.
- A mistyped label is taken for words. `Then: wren at home, dob at home` in comb's last event plants,
  has no effect, and is printed in the story. A line of words that begins `#1 in the town` is dropped
  as a comment, with no warning.
