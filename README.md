# The Orchard of Grafted Tales

This is a terminal program for a storyteller who wants fresh material. You cut one folk tale, and
graft another's ending onto it. A gardener gives the ending's roles to the opening's characters, adds
a short bridge if something is missing, and tells you when a join won't take. It comes with six
invented tales, and each one's first event can bear the other five endings. You can plant tales of
your own beside them, and save the stories that grow.

## Cutting, grafting and reading

Build the program with `stet build`, which writes it to tmp/main. Then run it and type commands, or
pipe them in:

    printf 'cut spindle 4\ngraft jug 5\nread 1\n' | tmp/main

The program begins by listing its tales and commands. Then `cut spindle 4` keeps that tale's first
four events, and shows how things stand and which endings would take there:

    You cut The Town That Could Not Sleep after event 4, "The black river".
      Mother Wick is in Nodding.
      Doctor Tock is at the Clock Tower, with the sleep spindle.
      Ilse is on the poppy road, with the whistle and the fishing line.
      Thimble is gone.
      Grebe is by the wayside.
    These branches would take. A star means that no bridge is needed.
      graft bell     5
      graft ember    5
      graft slate    5 or 6
      graft jug      5
      graft egg      5

Next, `graft jug 5` attaches a branch, which is the jug's tale from event 5 to its end. Thimble the
cat has been lost in the river, so Grebe the eel catcher plays the friend:

    The join takes.
      Ilse plays Suri, the hero.
      Grebe plays Ambrose, the friend.
      Doctor Tock plays the Duchess of Dust, the rival.
      Mother Wick plays Uncle Bashir, the elder.
      The sleep spindle will stand in for the rain jug.
    The gardener adds a bridge:
      Grebe could not stop wondering how it would all end, and came hurrying
      after. Soon after, at the bottom of a puddle, Ilse found a mirror of
      polished copper.
    To read the whole story, type: read 1

Last, `read 1` prints that first graft as a whole story, which begins:

    The Town That Could Not Sleep
    =============================

    In Nodding, sleep was spun fresh every evening on the sleep spindle, and a
    midwife called Mother Wick took it round from door to door. But a clockmaker

These are all the commands.

| Command | What it does |
|-|-|
| `tales` | Lists the tales: bell, ember, spindle, slate, jug and egg, and then yours. |
| `read bell` | Prints a tale, with its events numbered. |
| `events bell` | Shows what each event needs, and what comes of it. |
| `cut bell 3` | Cuts after event 3, and shows how things stand and which branches would take. |
| `graft jug 4` | Attaches that tale from event 4 to its end. The cut stays open for more. |
| `graft bell 5 without 6` | The same, but leaves out event 6. |
| `read 1` | Prints the first graft as a whole story. |
| `orchard` | Draws what has grown where. |
| `plant comb.tale` | Adds a tale of your own, which every command then treats like the six. |
| `save 1 story.txt` | Writes the first graft to a new file, as `read 1` prints it. |
| `save bell my.tale` | Writes a tale to a new file, which you can rename on its `tale:` line, change and plant. |
| `help`, `quit` | Shows the commands, or leaves. Only what you've saved is kept. |

You can leave out any one event after a branch's first and before its last. That makes a graft of its
own, which `orchard` shows as `bell from event 5, without 6`, though `cut` offers only whole branches.
The gardener casts and bridges for the events that are kept, so without bell's rope bridge nobody
finds a knife. If a later event needs something from the one left out, the bridge has to supply it
before the branch begins. If it can't, the join won't take, and the gardener says why.

A file's name is the rest of the line, and `save` refuses one that exists. Files that you name on the
command line are planted first, as in `tmp/main examples/comb.tale`.

## Writing a tale

A tale is a UTF-8 text file. This is examples/comb.tale, and the six are in src/tales/.

    tale: comb
    title: The Comb of the Wind
    home: Millbrook
    road: the chalk road
    lair: the Still House
    trouble: the mill stood idle
    mending: the wind got up and every sail turned
    person: wren | hero | she | Wren | a miller's girl
    person: hush | rival | he | Lord Hush | a light sleeper
    person: dob | friend | he | Dob | a lame fox
    object: comb | prize | the wind comb | the wind comb
    object: shears | blade | the shears | a pair of sheep shears
    deed: promise | the promise

    event: The wind drops
    then: wren at home, hush at lair, hush has comb
    <hush.introduced> took <comb.introduced> away to <lair>.
    In <home> <trouble>, and <wren.introduced> had nothing to grind.

    event: Setting out
    needs: wren at home
    then: wren at road, wren has shears, dob at road
    <wren> packed <shears.introduced> and set out along <road>.
    There <wren.they> met <dob.introduced>, who knew the way.

    event: A quiet word
    needs: wren at road, dob at road, hush at lair, hush has comb, wren has shears
    then: wren has comb, did promise
    At <lair>, <wren> snipped the bell pull with <shears>.
    "No more noise at night," <dob> promised.
    <hush> yawned, and <wren> picked up <comb.taken by wren>.

    event: Full sail
    needs: wren at road, dob at road, wren has comb, after promise
    then: wren at home, dob at home
    <wren> carried <comb> into <home>, and <mending>.
    <dob> saw to it that the nights were quiet.

Blank lines, and lines that begin with `#`, are ignored. If something is wrong, `plant` says so in a
message such as `comb.tale:33: The words spell out Dob, which couldn't be recast. Write <dob>
instead.` For a fault of the story, that's the number of the event's `event:` line, and for something
that's missing it's 1. Mend it, and plant again.

### The heading

| Line | What it says |
|-|-|
| `tale:` | The name that you'll type: 1 to 12 lower-case letters, and not one in use. |
| `title:` | What's printed above it. |
| `home:`, `road:`, `lair:` | What it calls its places, to follow "in", "on" and "at". |
| `trouble:`, `mending:` | What is wrong at home without the prize, and how that ends. Use these slots in your last event, and it can settle any tale's opening. |
| `excuse:` | Optional. Why a stranger joins its branches, to follow "who". By default, "had nothing better to do". |
| `person:` | Key, part, `she` or `he`, name and calling. The parts are hero, rival, elder, friend and wayfarer. |
| `object:` | Key, kind, name and the words that introduce it. A kind is any word, and an object can stand in for another of its kind. The six use prize, blade, light, cord, food, pipe and mirror. |
| `deed:` | Key and name of something that a later event looks back on. |

A graft tells these lines as they're written, whoever is in it. So `trouble:`, `mending:` and
`excuse:` may spell out none of the tale's people or objects, and a calling, or an object's name or
introduction, may spell out no other person. The prize and the places may be named after someone, as
in `Lord Hush's house`. Slots don't work in the heading, and no line of it may have a `<`.

A key is lower-case letters and underscores. It's used once in the file, means nothing in any other
tale, and can't be home, road, lair, trouble or mending.

Every person and object has to appear. No two people have the same name, and no two objects. There's
exactly one hero, one rival and one prize, and the first event introduces all three. The other parts
may be missing or repeated. If a branch needs a part that your tale lacks, its own character comes as
a guest.

A name is the same however it's typed, both here and where it's spelled out. Straight and curly
quotes and apostrophes are alike, as are an accented letter's two encodings, and all kinds of space.

### The events

Each event has its `event:` line, then a `needs:` and a `then:` line if it wants them, and then its
words, which make one paragraph. No line of the words can begin with a label, such as `home:`.

- `needs:` lists what has to be so as it begins: `wren at road`, `wren has comb` or `after promise`.
  The places are home, road, wayside and lair. Say who has each object that the event names or
  changes, unless it's new. List anyone whom it changes and the words don't name.
- `then:` lists what comes of it, in order: `wren at home`, `wren has comb`, `hush gone`,
  `shears gone` or `did promise`. Give each newcomer a place, before giving them anything else.
  Whoever is gone never returns, and what they held goes with them.

### The slots

Anyone may come to play a role, so after the first event, name your people, objects and places only
through slots. Spelling one out is a mistake. Use slots for pronouns too, though nothing checks that.

| Slot | What it means |
|-|-|
| `<home>`, `<road>`, `<lair>`, `<trouble>`, `<mending>` | Those of the tale that the story began with. |
| `<wren.introduced>` | "a miller's girl called Wren", where she first appears. |
| `<wren>`, `<wren.they>`, `<wren.them>`, `<wren.their>` | "Wren", "she", "her" and "her", from then on. |
| `<shears.introduced>` | It's new to the story, and `then:` has to give it to someone. |
| `<shears>` | It's used or held by the one person whom the sentence has named so far. |
| `<shears.taken>` | That person gets it here, as `then:` has to say too. The last to take it has to be the last to get it. |
| `<shears by wren>`, `<shears.taken by wren>` | The same, where the sentence has named several people or nobody. If it has named any, Wren has to be one. |
| `<shears.mentioned>` | It's only spoken of or wished for, so someone else may have it. |
| `<Hush>`, `<Dob.they>`, `<Lair>` | Any slot, printed with a capital. That changes nothing else. |

### Sentences

One rule says where a sentence ends, both for who uses an object and for capitals.
- A sentence ends at `.`, `?` or `!` and a space of any kind. Closing quotes or brackets may come
  between, straight or curly, single or double. But after `?` or `!`, a closing quote means that the
  sentence goes on, as in `"Is it late?" <dob.they> asked.`
- `Mr.`, `Mrs.`, `Ms.`, `Dr.`, `St.`, `a.m.` and `p.m.`, as whole words, end nothing.
- A slot that begins a sentence gets a capital, even behind opening quotes or brackets.

## Limits that an author can meet

### Size and speed

- A tale has 2 to 15 events, and at most 7 people and 12 objects. Its file can't be over 100 MB.
- A line of the heading may have 300 characters after its label, and an event's words 5,000. These
  are Unicode code points as you write them, slots included. Each run of spaces or line breaks counts
  as one space, and those at either end don't count. An `event:`, `needs:` or `then:` line has no
  limit.
- With ten of the largest tales planted, `cut` answers within five seconds. But very long accented
  names, or very long `then:` lines, can take it past that.
- `plant` waits on a named pipe that nobody writes to, and stopping it loses what you haven't saved.

### How a file is read

- A mistyped label in an event, such as `Then:`, is taken for words and printed in the story. A line
  of words that begins with `#` is dropped as a comment. Neither gets a warning.
- Case matters in a kind, so `Blade` is another kind than `blade`.
- A name is found wherever it stands as whole words, so Don is spelled out by "Don't", and Will by
  "Will it last?". A part of a name or a nickname isn't found, so "Hush" passes for Lord Hush.
- Any full stop before a space ends a sentence, except in the abbreviations above. So `Prof.`,
  `P.M.`, `J. Smith` and `...` all end one. Those named before it are then forgotten, and an object
  may be put down to the wrong user. Reword it.
- The rule for sentences misses the end of one that closes with `p.m.` or `asleep!"`, and the start
  of a speech in `<dob> said, "<hush> sleeps."` Write `<Hush>` there. Those named earlier still
  count, so an object may need `by`, and it's up to you to name the right user.
- That rule reads only your words, and not what fills a slot. The quotes that it knows are `"'“”‘’`.

### What's left to you

The checks and proofs see only an event's slots and its `needs:` and `then:` lines. They don't see
what the words between the slots mean, or the text that a slot brings in from the heading.

- Events' titles, and pronouns outside slots, aren't recast.
- A place, a prize or a person that's named after someone keeps that name where they're gone or
  missing.
- Someone can be introduced twice, in one event or before any `then:` line has given them a place.
  They can also be named before they're introduced in the same event.
- A gift without `.taken` leaves the giver free to use it for the rest of that event. And an object
  that's called "it", or is only mentioned or introduced, can be used by the wrong person.
- Someone can act, and an object can be used, after the words of that same event have done away with
  them.
- If a `needs:` line doesn't list all that its words rely on, they may hint at an event that a graft
  leaves out. "She came alone" would, if the friend's going were left out.

## What's proved, and what's only tested

Every tale and every graft passes one check, which is proved right and which no story can skip. In a
story that passes, every event's needs are met, and each consequence is possible in its turn. Once
someone is gone or an object is used up, no slot of a later event names them. A slot names an object
only if someone has it or gets it in that event, and uses it only while its user holds it. Whoever
takes it last in the words is the only one who can begin the next event with it. No two people have
the same name, and no two objects.

It's also proved that:
- A graft is the opening unchanged, then one bridge at most, and then the branch's kept events in
  order. There's a bridge only if the opening lacks something that the branch wants, someone new
  takes over as the rival, or a companion has no role. A companion is anyone on the road, or a friend
  who has been away from home.
- A role keeps the same character throughout its branch, and an object the same stand-in. Nobody
  plays two roles, and nothing stands in for two objects.
- The same graft is never made twice. Two are the same only if they have the same cut, tale and first
  event, and leave out the same event or none.
- No command changes, removes or renumbers an earlier graft or tale, and one that's mistaken or
  refused changes nothing in the orchard. The program only reads files and makes new ones.

The rest is only tested. That includes reading commands and files, telling where a sentence ends and
who uses an object, and telling that two names are the same. It includes working out what a branch
wants, choosing its cast, and printing the pages. It also includes what a bridge does and says: that
it's short, and contradicts nobody's place, nor who has the prize or plays the rival. The tests try
every join among the six tales, whole and with each event left out, and joins among tales made up at
random. They try generated punctuation and names, damaged files and a failing disk, and
test/largest.sh times the largest tales. Run the proofs with `stet prove`, and the tests with
`stet test --scripts`.
