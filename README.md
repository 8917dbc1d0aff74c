# The Orchard of Grafted Tales

Cut one folk tale and graft another's ending onto it. A gardener gives the ending's roles to the
opening's characters, adds a short bridge if something is missing, and tells you when a join won't
take. There are six invented tales, and each one's first event can bear the other five endings.
You can plant tales of your own beside them, and save the stories that grow.

## Running it

`stet build` writes the program to tmp/main. Run it and type commands, or pipe them in:

    printf 'cut spindle 4\ngraft jug 5\nread 1\n' | tmp/main

Here the cat has been lost in the river, so the eel catcher takes her place:

    The join takes.
      Ilse plays Suri, the hero.
      Grebe plays Ambrose, the friend.
      Doctor Tock plays the Duchess of Dust, the rival.
      Mother Wick plays Uncle Bashir, the elder.
      The sleep spindle will stand in for the rain jug.
    The gardener adds a bridge:
      Grebe could not stop wondering how it would all end, and came hurrying
      after. Soon after, at the bottom of a puddle, Ilse found a mirror of
      polished copper.
    To read the whole story, type: read 1

| Command | What it does |
|-|-|
| `tales` | Lists the tales: bell, ember, spindle, slate, jug and egg, and then yours. |
| `read bell` | Prints a tale, with its events numbered. |
| `events bell` | Shows what each event needs, and what comes of it. |
| `cut bell 3` | Cuts after event 3, and shows how things stand and which branches would take. |
| `graft jug 4` | Attaches that tale from event 4 to its end. The cut stays open for more. |
| `graft bell 5 without 6` | The same, but leaves out event 6. |
| `read 1` | Prints the first graft as a whole story. |
| `orchard` | Draws what has grown where. |
| `plant comb.tale` | Adds a tale of your own, which every command then treats like the six. |
| `save 1 story.txt` | Writes the first graft to a new file, as `read 1` prints it. |
| `save bell my.tale` | Writes a tale to a new file, which you can rename on its `tale:` line, change and plant. |
| `help`, `quit` | Shows the commands, or leaves. Only what you've saved is kept. |

You can leave out any one event after a branch's first and before its last. That makes a graft of its
own, which `orchard` shows as `bell from event 5, without 6`, though `cut` offers only whole branches.
The gardener casts and bridges for the events that are kept, so without bell's rope bridge nobody
finds a knife. If a later event needs something from the one left out, the bridge has to supply it
before the branch begins. If it can't, the join won't take, and the gardener says why.

A file's name is the rest of the line, and `save` refuses one that exists. Files that you name on the
command line are planted first, as in `tmp/main examples/comb.tale`.

## Writing a tale

A tale is a UTF-8 text file. This is examples/comb.tale, and the six are in src/tales/.

    tale: comb
    title: The Comb of the Wind
    home: Millbrook
    road: the chalk road
    lair: the Still House
    trouble: the mill stood idle
    mending: the wind got up and every sail turned
    person: wren | hero | she | Wren | a miller's girl
    person: hush | rival | he | Lord Hush | a light sleeper
    person: dob | friend | he | Dob | a lame fox
    object: comb | prize | the wind comb | the wind comb
    object: shears | blade | the shears | a pair of sheep shears
    deed: promise | the promise

    event: The wind drops
    then: wren at home, hush at lair, hush has comb
    <hush.introduced> took <comb.introduced> away to <lair>.
    In <home> <trouble>, and <wren.introduced> had nothing to grind.

    event: Setting out
    needs: wren at home
    then: wren at road, wren has shears, dob at road
    <wren> packed <shears.introduced> and set out along <road>.
    There <wren.they> met <dob.introduced>, who knew the way.

    event: A quiet word
    needs: wren at road, dob at road, hush at lair, hush has comb, wren has shears
    then: wren has comb, did promise
    At <lair>, <wren> snipped the bell pull with <shears>.
    "No more noise at night," <dob> promised.
    <hush> yawned, and <wren> picked up <comb.taken by wren>.

    event: Full sail
    needs: wren at road, dob at road, wren has comb, after promise
    then: wren at home, dob at home
    <wren> carried <comb> into <home>, and <mending>.
    <dob> saw to it that the nights were quiet.

Blank lines, and lines that begin with `#`, are ignored. If something is wrong, `plant` says so in a
message such as `comb.tale:33: The words spell out Dob, which couldn't be recast. Write <dob>
instead.` For a fault of the story, that's the number of the event's `event:` line, and for something
that's missing it's 1. Mend it, and plant again.

A line of the heading may have 300 characters after its label, and an event's words 5,000. These are
Unicode code points as you write them, slots included. Each run of spaces or line breaks counts as
one space, and those at either end don't count.

### The heading

| Line | What it says |
|-|-|
| `tale:` | The name that you'll type: 1 to 12 lower-case letters, and not one in use. |
| `title:` | What's printed above it. |
| `home:`, `road:`, `lair:` | What it calls its places, to follow "in", "on" and "at". |
| `trouble:`, `mending:` | What is wrong at home without the prize, and how that ends. Use these slots in your last event, and it can settle any tale's opening. |
| `excuse:` | Optional. Why a stranger joins its branches, to follow "who". By default, "had nothing better to do". |
| `person:` | Key, part, `she` or `he`, name and calling. The parts are hero, rival, elder, friend and wayfarer. |
| `object:` | Key, kind, name and the words that introduce it. A kind is any word, and an object can stand in for another of its kind. The six use prize, blade, light, cord, food, pipe and mirror. |
| `deed:` | Key and name of something that a later event looks back on. |

A graft tells these lines as they're written, whoever is in it. So `trouble:`, `mending:` and
`excuse:` may spell out none of the tale's people or objects, and a calling, or an object's name or
introduction, may spell out no other person. The prize and the places may be named after someone, as
in `Lord Hush's house`. Slots don't work in the heading, and no line of it may have a `<`.

A key is lower-case letters and underscores. It's used once in the file, means nothing in any other
tale, and can't be home, road, lair, trouble or mending.

A tale has at most 7 people and 12 objects, who all appear. No two people have the same name, and no
two objects. There's exactly one hero, one rival and one prize, and the first event introduces all
three. The other parts may be missing or repeated. If a branch needs a part that your tale lacks, its
own character comes as a guest.

A name is the same however it's typed, both here and where it's spelled out. Straight and curly
quotes and apostrophes are alike, as are an accented letter's two encodings, and all kinds of space.

### The events

There are 2 to 15. Each has its `event:` line, then a `needs:` and a `then:` line if it wants them,
and then its words, which make one paragraph. No line of the words can begin with one of these
labels, such as `home:`.

- `needs:` lists what has to be so as it begins: `wren at road`, `wren has comb` or `after promise`.
  The places are home, road, wayside and lair. Say who has each object that the event names or
  changes, unless it's new. List anyone whom it changes and the words don't name.
- `then:` lists what comes of it, in order: `wren at home`, `wren has comb`, `hush gone`,
  `shears gone` or `did promise`. Give each newcomer a place, before giving them anything else.
  Whoever is gone never returns, and what they held goes with them.

### The slots

Anyone may come to play a role, so after the first event, name your people, objects and places only
through slots. Spelling one out is a mistake. Use slots for pronouns too, though nothing checks that.

| Slot | What it means |
|-|-|
| `<home>`, `<road>`, `<lair>`, `<trouble>`, `<mending>` | Those of the tale that the story began with. |
| `<wren.introduced>` | "a miller's girl called Wren", where she first appears. |
| `<wren>`, `<wren.they>`, `<wren.them>`, `<wren.their>` | "Wren", "she", "her" and "her", from then on. |
| `<shears.introduced>` | It's new to the story, and `then:` has to give it to someone. |
| `<shears>` | It's used or held by the one person whom the sentence has named so far. |
| `<shears.taken>` | That person gets it here, as `then:` has to say too. The last to take it has to be the last to get it. |
| `<shears by wren>`, `<shears.taken by wren>` | The same, where the sentence has named several people or nobody. If it has named any, Wren has to be one. |
| `<shears.mentioned>` | It's only spoken of or wished for, so someone else may have it. |
| `<Hush>`, `<Dob.they>`, `<Lair>` | Any slot, printed with a capital. That changes nothing else. |

### Sentences

One rule says where a sentence ends, both for who uses an object and for capitals.
- A sentence ends at `.`, `?` or `!` and a space of any kind. Closing quotes or brackets may come
  between, straight or curly, single or double. But after `?` or `!`, a closing quote means that the
  sentence goes on, as in `"Is it late?" <dob.they> asked.`
- `Mr.`, `Mrs.`, `Ms.`, `Dr.`, `St.`, `a.m.` and `p.m.`, as whole words, end nothing.
- A slot that begins a sentence gets a capital, even behind opening quotes or brackets.

The rule is simple, so it has limits.
- Any other full stop before a space ends a sentence, as in `Prof.`, `P.M.`, `J. Smith` or `...`.
  Those named before it are then forgotten, so an object may be put down to the wrong user. Reword it.
- It misses the end of a sentence that closes with `p.m.` or `asleep!"`, and the start of a speech
  in `<dob> said, "<hush> sleeps."` Write `<Hush>` there. Those named earlier still count, so an
  object may need `by`, and it's up to you to name the right user.
- It reads only your words, and not what fills a slot. The quotes that it knows are `"'“”‘’`.

## What's proved, and what's tested

The checks and proofs see only an event's slots and its `needs:` and `then:` lines. They don't see
what the words between the slots mean, or the text that a slot brings in from the heading, such as
`mending:`. So it's up to a tale's author that:
- Neither the heading nor the words call anyone by a nickname or a part of a name, and a place, a
  prize or a person that's named after someone still makes sense where they're gone or missing.
- An object that's called "it", or is only mentioned or introduced, isn't used by the wrong person.
- Nobody acts, and nothing is used, after the words of that same event have done away with them.
- An event's `needs:` line lists all that its words rely on. Otherwise they may hint at an event that
  you've left out, as "she came alone" would if you left out the friend's going.

Checked on every tale and every graft, by a check that's proved right and that no story can skip:
- Once someone is gone or an object is used up, no later event names them.
- Every event's needs are met, and each of its consequences is possible in its turn. Nobody who is
  gone moves or gets anything, and an object is used up only while someone has it.
- Where the words use an object, its user holds it at that point. If the words pass it on, nobody but
  the last to take it can begin the next event with it. Working out who the user is from the sentence
  is only tested, and has the limits given under "Sentences".
- The words name an object only if someone began the event with it, or they have introduced it and
  someone gets it in that event.
- No two people in a story have the same name, and no two objects. Telling that two names are the
  same, whatever their case and however they're typed, is only tested.

Proved:
- A grafted story is the opening's events unchanged, then one bridge at most, then each of the
  branch's events in order, apart from the one left out, if any. It has no other event.
- The same graft is never made twice. Two are the same only if they have the same cut, take the same
  tale from the same event, and leave out the same event or none.
- A role keeps the same character throughout its branch, and nobody plays two roles in it. An object
  keeps the same stand-in, and no two of a branch's objects become the same one.
- There's a bridge only if the opening lacks something that the branch wants, a companion has no
  role, or someone new takes over as the rival. A companion is anyone on the road, or a friend who
  has been away from home. Working out what a branch wants is only tested.
- No command changes, removes or renumbers an earlier graft or tale. A mistaken command changes
  nothing in the orchard, and nor does a refused `plant` or `save`, or a graft that's refused or
  repeated.
- The program only reads files and makes new ones. It never replaces or removes one.

The proofs don't cover reading what you type or plant, or printing a page. Only tested, on every cut
of the six tales with every whole branch of theirs:
- The gardener's joins pass the check, and a cut offers just the whole branches that take.
- The hero and the rival play no other role, and are replaced only once they're gone. If nobody can
  play a role, the refusal says that its usual player is gone or has been met already.
- Each one's first event takes five different endings, and every cut at least three. Endings are
  told apart by their own words, whoever is cast in them.
- A bridge is short, and the story would fall apart without it, unless it's only a goodbye. It never
  wins the prize for the hero or makes up a deed. Its thief comes for the prize only from elsewhere.
- No bridge contradicts where anyone is or has been, who has the prize, or who plays the rival. That
  goes by `then:` lines, and a list of what each of the gardener's phrases implies.
- The cast and the bridge that `graft` reports are those in the story that `read` prints, which
  reads the same after later grafts.
- The printed words name nobody absent and no other tale's places, and the last paragraph returns
  to the opening's trouble.
- A saved tale, renamed and planted, reads and grafts just as its original does.

The tests of bridges, reports and printed words also try every way to leave an event out. They check
that a role or an object which only that event called for isn't cast, reported or found.

Tales made up at random, with branches that are whole or leave an event out, test that no join
crashes the program, that guests come only for a part that the trunk lacks, and that a bridge is
short, introduces nobody twice and contradicts no place, prize or rival, as above. They also test
that the kept events are taken to contradict each other just if they couldn't follow an opening made
to order. Examples and damaged files test how a file is read, its limits and what its faults say. A
failing disk tests that a refused `save` leaves no file. test/largest.sh tests that `cut` answers
within five seconds with ten tales that have all the people, objects and events allowed. With very
long names as well, it can take twice that.

Adding names to each column of comb's heading tests that no graft of a tale that plants names
someone absent, except within another name, or prints a slot.

Generated punctuation tests where a sentence ends, for users and for capitals, and that straight and
curly quotes are read alike. Generated names, each typed in two ways, test the rules against
spelling out and sharing a name. Generated wants test that a bridge names the right finder. Examples
test how commands and slots are read, the choice among players, the other refusals and the pages.
