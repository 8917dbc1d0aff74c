# The Orchard of Grafted Tales

Cut one folk tale and graft another's ending onto it. A gardener gives the ending's roles to the
opening's characters, adds a short bridge if something is missing, and tells you when a join won't
take. There are six invented tales, and each one's first event can bear the other five endings.

## Running it

`stet build` writes the program to tmp/main. Run it and type commands, or pipe them in:

    printf 'cut spindle 4\ngraft jug 5\nread 1\n' | tmp/main

Here the cat has been lost in the river, so the eel catcher takes her place:

    The join takes.
      Ilse plays Suri, the hero.
      Grebe plays Ambrose, the friend.
      Doctor Tock plays the Duchess of Dust, the rival.
      Mother Wick plays Uncle Bashir, the elder.
      The sleep spindle stands in for the rain jug.
    The gardener adds a bridge:
      Grebe could not stop wondering how it would all end, and came hurrying
      after. Soon after, at the bottom of a puddle, Ilse found a mirror of
      polished copper.
    To read the whole story, type: read 1

| Command | What it does |
|-|-|
| `tales` | Lists the tales: bell, ember, spindle, slate, jug and egg. |
| `read bell` | Prints a tale, with its events numbered. |
| `events bell` | Shows what each event needs, and what comes of it. |
| `cut bell 3` | Cuts after event 3, and shows how things stand and which branches would take. |
| `graft jug 4` | Attaches that tale from event 4 to its end. The cut stays open for more. |
| `read 1` | Prints the first graft as a whole story. |
| `orchard` | Draws what has grown where. |
| `help`, `quit` | Shows the commands, or leaves. Nothing is saved. |

## What's proved, and what's tested

Checked on every tale and every graft, by a check that's proved right and that no story can skip:
- Once someone is gone or an object is used up, no later event names them.
- Every event's needs are met, and each of its consequences is possible in its turn. Nobody who is
  gone moves or gets anything, and an object is used up only while someone has it.
- Where the words use an object, its user holds it: they began the event with it and nobody has
  taken it since, or they were the last to take it in those words. Nobody but the last taker can
  begin the next event with it.
- The words name an object only if someone began the event with it, or they have introduced it and
  someone gets it in that event.

Proved:
- A grafted story is its trunk's events unchanged, then one bridge at most, then the whole branch.
- A role keeps the same character throughout its branch, and nobody plays two roles in it. An object
  keeps the same stand-in, and no two of a branch's objects become the same one.
- There's a bridge only if the opening lacks something that the branch wants, a companion has no
  role, or someone new takes over as the rival. Working out what a branch wants is only tested.
- No command changes, removes or renumbers an earlier graft. A mistaken command changes nothing, and
  nor does a graft that's refused or repeated. The tales themselves are constants.

The proofs are about events and their slots, and stop short of the printed page. Only tested, on
every cut with every branch:
- The gardener's joins pass the check, and a cut offers just the branches that take.
- The hero and the rival play no other role, and are replaced only once they're gone. If nobody can
  play a role, the refusal says that its usual player is gone or has been met already.
- Each tale's first event takes five different endings, and every cut at least three. Endings are
  told apart by their own words, whoever is cast in them.
- A bridge is short, and the story would fall apart without it, unless it's only a goodbye. It never
  wins the prize for the hero or makes up a deed. Its thief comes for the prize only from elsewhere.
- The cast and the bridge that `graft` reports are those in the story that `read` prints, which
  reads the same after later grafts.
- The printed words name nobody absent and no other tale's places, and the last paragraph returns
  to the opening's trouble.

Generated wants test that a bridge names the right finder. Examples test how slots and their users
are read, the choice among players, the other refusals and the pages.

Nothing checks what the words between the slots mean. So it's up to an event's author that an object
called "it", or marked as only mentioned or introduced, isn't used by the wrong person, and that
nobody acts and nothing is used after the words of that same event have done away with them.

## Adding a tale

Write its events in src/tales/, and add its rows to src/tales.stet, src/people.stet,
src/things.stet and the excuses in src/bridges.stet. Anyone may come to play a role, so after the
opening, mention people, objects and places only through slots such as `<maren.their>` and `<lair>`.

An object's slot also says what happens to it. If a tale breaks these rules, the build stops.

| Slot | What it means |
|-|-|
| `<knife.introduced>` | It's new to the story, and the event's consequences have to give it to someone. |
| `<knife>` | It's used or held by the one person whom the sentence has named so far. |
| `<knife.taken>` | That person gets it here, as the event's consequences have to say too. The last to take it has to be the last to get it. |
| `<knife by maren>`, `<knife.taken by maren>` | The same, where the sentence has named several people or nobody. If it has named any, Maren has to be one. |
| `<knife.mentioned>` | It's only spoken of or wished for, so someone else may have it. |

An event's needs, along with those that its slots imply, have to list everyone and everything that
its consequences change.
