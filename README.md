# The Orchard of Grafted Tales

Cut one folk tale and graft another's ending onto it. A gardener gives the ending's roles to the
opening's characters, adds a short bridge if something is missing, and tells you when a join won't
take. There are six invented tales, and each opening can bear the endings of the other five.

## Running it

`stet build` writes the program to tmp/main. Run it and type commands, or pipe them in:

    printf 'cut spindle 4\ngraft jug 5\nread 1\n' | tmp/main

Here the cat has been lost in the river, so the eel catcher takes her place:

    The join takes.
      Ilse plays Suri, the hero.
      Grebe plays Ambrose, the friend.
      Doctor Tock plays the Duchess of Dust, the rival.
      Mother Wick plays Uncle Bashir, the elder.
      The sleep spindle stands in for the rain jug.
    The gardener adds a bridge:
      Grebe could not stop wondering how it would all end, and came hurrying
      after. Soon after, at the bottom of a puddle, Ilse found a mirror of
      polished copper.
    To read the whole story, type: read 1

| Command | What it does |
|-|-|
| `tales` | Lists the tales: bell, ember, spindle, slate, jug and egg. |
| `read bell` | Prints a tale, with its events numbered. |
| `events bell` | Shows what each event needs, and what comes of it. |
| `cut bell 3` | Cuts after event 3, and shows how things stand and which branches would take. |
| `graft jug 4` | Attaches that tale from event 4 to its end. The cut stays open for more. |
| `read 1` | Prints the first graft as a whole story. |
| `orchard` | Draws what has grown where. |
| `help`, `quit` | Shows the commands, or leaves. Nothing is saved. |

## What's proved, and what's tested

Checked on every graft, by a check that's proved right and that no story can skip:
- No event names a person who is gone, or an object that has been used up.
- Every event's needs are met. Any object that it names is new to the story, or is held just then
  by the person whom the event lists as its user.

Proved:
- A grafted story is its trunk's events unchanged, then one bridge at most, then the whole branch.
- A role keeps the same character throughout its branch, and nobody plays two roles in it.
- No command changes, removes or renumbers an earlier graft. The tales themselves are constants.

Only tested, on every cut with every branch: that the gardener's joins pass the check, that each
opening takes five different endings, that a bridge is short, that the printed words name nobody
absent, and that the last paragraph returns to the opening's trouble. Examples test the choice of
players, the refusals and the pages, and generated sessions test that a story prints the same after
later grafts. Whether an event's prose agrees with its listed needs and consequences is up to its
author.

## Adding a tale

Write its events in src/tales/, and add its rows to src/tales.stet, src/people.stet,
src/things.stet and the excuses in src/bridges.stet. Anyone may come to play a role, so after the
opening, mention people, objects and places only through slots such as `<maren.their>` and `<lair>`.
