# Reviews

## 2027-01-07, after "Leave one event out of a branch"

Tried, in the built program:
- All 3,312 joins among the six tales and comb, whole and with each event left out. 879 take.
- 208,000 joins among random tales. None crashed. Each of the 77,000 stories had just its kept
  events, in order, and everyone reported was in it and was introduced before being named.
- The edges of M and of both limits, a byte order mark, Windows line ends, and the program piped into
  itself. `plant` and `save` with links, folders and odd names, and `save` onto a named pipe.
- Ordinary prose (dialogue, curly quotes, abbreviations), names in heading lines, and the largest
  tales.

No file was lost or replaced, and nothing panicked. Below, comb is examples/comb.tale.

### Bugs, worst first

1. **A person who is gone acts in a graft, through a heading line.** Give comb the line
   `mending: the wind got up and Dob danced on the mill roof`. Plant it, and type `cut comb 2`,
   `graft spindle 4` and `read 1`.
   - Right: the tale or the join is refused, or Dob isn't in the ending. SPEC.md says that no grafted
     event uses a person who is gone, and README.md that spelling a name out is a mistake. NOTES.md
     says that only an event's words are searched, but this line is printed as part of them.
   - Seen: no warning. Dob is lost in the river, and thirty years later "the wind got up and Dob
     danced on the mill roof". Writing `<dob>` there also plants, and the story prints `<dob>`.
   - Likewise, with `excuse: owed Wren a favor` and the shears introduced as `Wren's old shears`,
     `cut bell 1` and `graft comb 3` put both in the bridge of a story that has no Wren.
2. **Sentences are misread, so an object can be used by someone who doesn't have it.** Make comb's
   last line `<dob> told Mr. Miller to hold <wren> back, and hid <comb>.`
   - Right: it's refused, as it is with "the miller" for "Mr. Miller". The sentence has named two
     people, so README.md asks for `by`, and it's Wren who has the comb.
   - Seen: it plants, and `cut bell 4`, `graft comb 3` and `read 1` tell that Pike "hid the tide
     bell", which Maren holds.
   - The other way round, the last line `<dob> said, “Good night.” <wren> put <comb> away.` should
     plant, as it does with straight quotes. It gets "<comb> doesn't say what happens to the wind comb".
3. **Around dialogue, a sentence that begins with a slot has no capital.** In comb's third event,
   write `"<hush> is asleep!" <hush> yawned, and` for `<hush> yawned, and`. Type `cut bell 4`,
   `graft comb 3` and `read 1`.
   - Right: `"The Salt King is asleep!" The Salt King yawned`. The author has to use a slot and has no
     way to ask for a capital. Her own tale, with Lord Hush, looks right.
   - Seen: `"the Salt King is asleep!" the Salt King yawned`.
   - Likewise, `“Good night.” <dob.they> went` prints `“Good night.” he went`, and
     `At 9 p.m. <dob.they> went` prints `At 9 p.m. He went`.
4. **A bridge has the hero on the way before she has left home.** Type `cut jug 1`,
   `graft bell 2 without 3` and `read 1`. The author saw this too, but no page mentions it.
   - Right: she meets Ambrose in a way that fits her being at home, or the join is refused. SPEC.md
     asks that each graft be readable as a whole story.
   - Seen: "On the way Suri fell in with a very large toad called Ambrose", and only in the next
     paragraph does she leave the last house and "set out along the dry riverbed". 36 grafts among
     the six tales and comb do this at a first event.
5. **`cut` takes over five seconds with ten tales that are within the limits.** Make tales a to j,
   each with a hero, a rival, five friends, a prize and eleven other objects, whose kind is the tale's
   name. Each person's and object's name is its tale's name, its one-letter key and 280 letters `é`.
   Event 1 introduces them all, and leaves the hero at home with the eleven objects, the friends on
   the road, and the rival at the lair with the prize. Fourteen more events need all of that, and say
   "They waited." Plant them, and type `cut a 1`.
   - Right: an answer within five seconds, as NOTES.md promises.
   - Seen: 11.6 s, and 10.8 s in a release. Such tales with short names take about 0.5 s.

### Known gaps that could hurt, for the owner to decide

- Leaving an event out can make even the six tales contradict themselves. With `cut bell 2` and
  `graft spindle 3 without 4`, Pike joins Maren, the next paragraph begins "Maren came alone", and he
  is never heard of again. That's just the ticket's use: sparing children the drowning. Should the
  join be refused or warned of, or the tale reworded?
- Only a whole name counts as spelled out. `Hush yawned` for `<hush> yawned` plants, and a graft on
  bell then has Hush in place of the Salt King. Yet with a friend called Will, the words
  `"Will it last?"` are refused.
- A mistyped label is taken for words. `Then: wren at home, dob at home` in comb's last event plants,
  has no effect, and is printed in the story. A line of words that begins `#1 in the town` is dropped
  as a comment, with no warning.

## 2027-01-07, a second look

The program hasn't changed, so the bugs above stand. Tried, in the built program:
- Reading one bridge of each pattern that the six tales make, whole and with an event left out. Then
  tales with another shape: a captive, a friend who stays at home, a feast, and a raid on the home.
- Apostrophes, accents, no-break spaces and control characters, and introducing someone twice.
- 1,473 damaged copies of comb: cut short at every byte, or with a line dropped, doubled or swapped.
  Also an empty file, UTF-16, and two tales in one file.
- Six programs saving to the same 100 names at once, a save that runs out of room, odd file names
  and numbers, the command line, and typing at a terminal.
- `cut` with ten tales whose words are all object slots (3.8 s), or that have 7,000 deeds (0.4 s).

Nothing panicked, and no file was lost, replaced or left half written.

### Bugs, worst first

1. **A bridge says what the story contradicts.** SPEC.md asks that each graft be readable as a whole
   story, so in each case the bridge should fit, or the join be refused. Each takes with no warning.
   This is akin to bug 4 above, but these are other sentences, and the tales are planted ones.
   - *The winner loses heart.* Add to comb the lines `event: The feast`,
     `needs: wren at home, wren has comb` and `<wren> showed <comb> to everyone.` Type `cut bell 6`
     and `graft comb 5`. Maren has the bell and has just beaten the Salt King. Seen: "Maren lost
     heart, and turned back to Gullhaven."
   - *The villain brings word of help.* Add `, hush at home` to comb's third `then:` line, put
     `hush at home` for `after promise`, and end with `<hush> was burning the houses.` Type
     `cut bell 5` and `graft comb 4`. Seen: "The Salt King hurried off to Gullhaven, to say that help
     was coming."
   - *Someone wanted at the lair is brought in on the road.* Put `dob at lair` for `dob at road` on
     lines 22 and 27, and add `, dob at road` to line 28. Make line 30
     `<dob> had been in chains there for a year.` Type `cut bell 2`, `graft comb 3` and `read 1`.
     Maren has just left home. Seen: "Behind Maren came a one-legged heron called Pike", and nothing
     takes him to the Salt House, where he "had been in chains there for a year".
   - *Someone who never set out has come far enough.* Put `dob at home` on line 22, and drop
     `dob at road` from both `needs:` lines. Make line 24 `<dob.introduced> stayed at home in bed.`
     and delete line 30. Type `cut comb 3` and `graft spindle 6`. Seen, as Wren leaves the lair: "Here
     Dob said goodbye, having come quite far enough."
2. **A whole name that's spelled out gets through if one character is typed another way.** Give comb
   `home: Miller's End`, and write `into Miller’s End`, with a curly apostrophe, for `into <home>`.
   Plant it, and type `cut bell 3`, `graft comb 3` and `read 1`.
   - Right: it's refused, as it is with a straight apostrophe. README.md calls this a mistake.
   - Seen: it plants, and Maren of Gullhaven carries the tide bell "into Miller’s End".
   - Likewise, call Dob `José` (U+00E9), and end with `José saw to it.` (e and U+0301). José then acts
     in a story where Pike has his role. So does a spelled-out `Dob`, if a no-break space follows the
     name on its `person:` line.
3. **A sound tale is refused for a contraction.** Rename Dob to `Don` on line 10, and write
   `Don't ring` for `No more noise`.
   - Right: it plants, as it does with `Do not ring`. The ticket for planting counts only whole words.
   - Seen: "The words spell out Don, which couldn't be recast. Write <dob> instead." Likewise with
     `home: Haven` and `"Haven't we done well?"`
4. **Someone can be introduced twice.** Drop `, dob at road` from lines 22 and 27 and add it to line
   28. Write `<dob.introduced> promised` on line 30. Type `cut bell 1`, `graft comb 2` and `read 1`.
   - Right: "The words introduce Dob, who has appeared already", as with line 30's change alone.
     NOTES.md says that whoever is introduced has appeared, even with no place.
   - Seen: it plants, and two paragraphs running bring in "a one-legged heron called Pike". At event
     3, `events comb` says "Dob hasn't appeared yet", though `cut comb 2` says that he has been met.
   - A person can also be introduced twice in one event, or named there before being introduced.

### Known gaps that could hurt, for the owner to decide

- A gift that's written without `.taken` leaves the giver free to use it. Add `dob has shears` to
  comb's third `then:` line, and begin its words with `<wren> gave <shears> to <dob>.` It plants. With
  `cut bell 3` and `graft comb 3`, Maren gives Pike the knife, and then snips the bell pull with it.
  README.md's list of what's up to the author doesn't have this. Should it, or should `plant` object?
- A pronoun outside a slot isn't checked. End comb with `<wren> hung up her boots.`, and `cut ember 3`
  and `graft comb 3` tell that "Tobin hung up her boots". The author's own tale looks right.
- An event's title isn't recast. Call comb's last event `Dob keeps his word`, and `orchard` gives that
  name to a graft on bell that has no Dob.
- `then:` lines have no limit, so neither has the time for `cut`. With ten tales that have 1,000
  consequences in each event it takes 14 s, though with 100 it takes 0.2 s.
- `plant` on a named pipe that nobody writes to just waits, and stopping it loses what isn't saved.
