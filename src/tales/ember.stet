import ../events { Event }
import ../words { Setting }

pub const setting = Setting {
  home: "Thornwick",
  road: "the drovers' track",
  lair: "the White Hall",
  trouble: "the soup froze in the bowls",
  mending: "every hearth woke at once, and all the kettles began to sing",
}

pub const telling: List<Event> = [
  Event(
    "The fires go out",
    needs: [],
    consequences: [
      :moves(:tobin, :home),
      :moves(:ash, :home),
      :moves(:frost, :lair),
      :gets(:frost, :ember_pot),
    ],
    text: """
      Every fire in <home> was lit from <ember_pot.introduced>, and <ash.introduced> had fed it for
      sixty years. Then one midwinter <frost.introduced> put it under her shawl and took it away to
      <lair>. After that no flint would spark and no chimney would smoke, which left
      <tobin.introduced> with time on his hands.
      """,
  ),
  Event(
    "Last words",
    needs: [:at(:tobin, :home), :at(:ash, :home)],
    consequences: [:gets(:tobin, :loaf), :leaves(:ash), :moves(:tobin, :road)],
    text: """
      That week <ash> lay down and did not get up. "Take this," <ash.they> said, and drew from under
      the blanket <loaf.introduced>. "Eat it with somebody. It is only half as good alone." Those
      were <ash.their> last words. <tobin> saw to the burying, and then set out along <road>.
      """,
  ),
  Event(
    "The hollow oak",
    needs: [:at(:tobin, :road)],
    consequences: [:moves(:bramble, :road)],
    text: """
      One wild night <tobin> crept into a hollow oak. "This is taken," said somebody. It was
      <bramble.introduced>. They argued about who had the better side until they fell asleep, and in
      the morning it seemed a pity to leave a good argument unfinished, so they went on together.
      """,
  ),
  Event(
    "A fair trade",
    needs: [:at(:tobin, :road), :at(:bramble, :road)],
    consequences: [:moves(:jory, :wayside), :gets(:tobin, :flute)],
    text: """
      At a crossroads sat <jory.introduced>, who had not sold a thing since Easter. <tobin> had no
      money, but <bramble> offered a piece of advice, which was to try a busier crossroads. <jory>
      thought this so fine that <jory.they> gave <tobin> <flute.introduced>.
      """,
  ),
  Event(
    "A table laid for twelve",
    needs: [
      :at(:tobin, :road),
      :at(:bramble, :road),
      :at(:frost, :lair),
      :has(:frost, :ember_pot),
      :has(:tobin, :loaf),
    ],
    consequences: [:spends(:loaf), :gets(:tobin, :ember_pot)],
    text: """
      <tobin> and <bramble> found the door of <lair> unlocked. Inside sat <frost>, alone at a table
      laid for twelve, with <ember_pot> in the next chair. "I thought that if I took it, somebody
      would come," said <frost>. <tobin> had a speech ready, but sat down instead and broke <loaf>
      in three. When the last crumb was gone, <frost> pushed <ember_pot> across the table, and they
      carried it out to <road>.
      """,
  ),
  Event(
    "The dance",
    needs: [
      :at(:tobin, :road),
      :at(:bramble, :road),
      :at(:frost, :lair),
      :has(:tobin, :ember_pot),
      :has(:tobin, :flute),
    ],
    consequences: [:moves(:frost, :road), :does(:invitation)],
    text: """
      But <tobin> kept thinking of <frost>, left behind in all those rooms, and at last <tobin.they>
      turned round and went back. Nobody had ever danced in <lair>, so <tobin> played <flute> while
      <bramble> showed <frost> where the feet go. "You could just come with us, you know," said
      <tobin>. <frost> said that it was out of the question, and was packed in five minutes.
      """,
  ),
  Event(
    "A chair in every kitchen",
    needs: [
      :at(:tobin, :road),
      :at(:bramble, :road),
      :at(:frost, :road),
      :has(:tobin, :ember_pot),
      :after(:invitation),
    ],
    consequences: [:moves(:tobin, :home), :moves(:bramble, :home), :moves(:frost, :home)],
    text: """
      So the three of them came into <home>. <tobin> set down <ember_pot>, and <mending>. There was
      some muttering about <frost>, until <bramble> asked which of them had ever once been to visit.
      Now there is a chair for <frost> in a different kitchen each night, and nothing has been
      stolen since, except now and then a spoon, for old times' sake.
      """,
  ),
]
