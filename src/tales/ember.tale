tale: ember
title: The Last Ember of Thornwick
home: Thornwick
road: the drovers' track
lair: the White Hall
trouble: the soup froze in the bowls
mending: every hearth woke at once, and all the kettles began to sing
excuse: disagreed about the route, and came along to go on disagreeing
person: tobin | hero | he | Tobin | a chimney sweep
person: frost | rival | she | Widow Frost | a tall pale woman
person: ash | elder | he | Gaffer Ash | an old charcoal burner
person: bramble | friend | she | Bramble | a nanny goat
person: jory | wayfarer | he | Jory | a tinker
object: ember_pot | prize | the ember pot | one small ember pot
object: loaf | food | the loaf | a round barley loaf
object: flute | pipe | the flute | a flute of alder wood
deed: invitation | the invitation

event: The fires go out
then: tobin at home, ash at home, frost at lair, frost has ember_pot
Every fire in <home> was lit from <ember_pot.introduced>, and <ash.introduced> had fed it for
sixty years. Then one midwinter <frost.introduced> put it under her shawl and took it away to
<lair>. After that no flint would spark and no chimney would smoke, which left
<tobin.introduced> with time on his hands.

event: Last words
needs: tobin at home, ash at home
then: tobin has loaf, ash gone, tobin at road
That week <ash> lay down and did not get up. "Take this," <ash.they> said, and drew from under
the blanket <loaf.introduced>. "Eat it with somebody. It is only half as good alone." Those
were <ash.their> last words. <tobin> saw to the burying, and then set out along <road>.

event: The hollow oak
needs: tobin at road
then: bramble at road
One wild night <tobin> crept into a hollow oak. "This is taken," said somebody. It was
<bramble.introduced>. They argued about who had the better side until they fell asleep, and in
the morning it seemed a pity to leave a good argument unfinished, so they went on together.

event: A fair trade
needs: tobin at road, bramble at road
then: jory at wayside, tobin has flute
At a crossroads sat <jory.introduced>, who had not sold a thing since Easter. <tobin> had no
money, but <bramble> offered a piece of advice, which was to try a busier crossroads. <jory>
thought this so fine that <jory.they> gave <tobin> <flute.introduced>.

event: A table laid for twelve
needs: tobin at road, bramble at road, frost at lair, frost has ember_pot, tobin has loaf
then: loaf gone, tobin has ember_pot
<tobin> and <bramble> found the door of <lair> unlocked. Inside sat <frost>, alone at a table
laid for twelve, with <ember_pot> in the next chair. "I thought that if I took it, somebody
would come," said <frost>. <tobin> had a speech ready, but sat down instead and broke <loaf>
in three. When the last crumb was gone, <frost> pushed <ember_pot> across the table, and they
carried it out to <road>.

event: The dance
needs: tobin at road, bramble at road, frost at lair, tobin has ember_pot, tobin has flute
then: frost at road, did invitation
But <tobin> kept thinking of <frost>, left behind in all those rooms, and at last <tobin.they>
turned round and went back. Nobody had ever danced in <lair>, so <tobin> played <flute> while
<bramble> showed <frost> where the feet go. "You could just come with us, you know," said
<tobin>. <frost> said that it was out of the question, and was packed in five minutes.

event: A chair in every kitchen
needs: tobin at road, bramble at road, frost at road, tobin has ember_pot, after invitation
then: tobin at home, bramble at home, frost at home
So the three of them came into <home>. <tobin> set down <ember_pot>, and <mending>. There was
some muttering about <frost>, until <bramble> asked which of them had ever once been to visit.
Now there is a chair for <frost> in a different kitchen each night, and nothing has been
stolen since, except now and then a spoon, for old times' sake.
