tale: jug
title: The Rain Jug
home: Sallow Wells
road: the dry riverbed
lair: the Glass Palace
trouble: not a drop of rain fell
mending: the rain came down, and people stood about in it with their mouths open
excuse: had nothing to offer but conversation
person: suri | hero | she | Suri | a well-digger's apprentice
person: duchess | rival | she | the Duchess of Dust | a great lady
person: bashir | elder | he | Uncle Bashir | a careful headman
person: ambrose | friend | he | Ambrose | a very large toad
person: lark | wayfarer | she | Lark | an acrobat
object: rain_jug | prize | the rain jug | a blue rain jug
object: rope | cord | the rope | forty feet of good rope
object: mirror | mirror | the mirror | a mirror of polished copper
deed: locking_up | the locking of the cellar

event: No more Thursdays
then: suri at home, bashir at home, duchess at lair, duchess has rain_jug
All the wet weather of <home> was kept in <rain_jug.introduced>, and <bashir.introduced>
poured out a little every Thursday. But <duchess.introduced> wanted it for her roses, and had
it fetched to <lair>. First the beans died, and then the goats sat down. Nobody knew better
how little water was left than <suri.introduced>.

event: The fifth meeting
needs: suri at home, bashir at home
then: suri has rope, suri at road
<bashir> called a meeting, which resolved to call another meeting. <suri> sat through four of
them. During the fifth <suri.they> borrowed <rope.introduced> and set out along <road>, and it
was noted in the minutes that <suri.they> had left without permission.

event: The last verse
needs: suri at road, suri has rope
then: ambrose at road
Somebody was singing at the bottom of a pit. <suri> let down <rope> and hauled up
<ambrose.introduced>, who had been there three years and was on the last verse. "I owe you my
life," said <ambrose>. "It isn't much, but I will bring it along."

event: Turnips
needs: suri at road, ambrose at road
then: lark at wayside, suri has mirror
<suri> and <ambrose> passed a fairground where <lark.introduced> had gone up a greasy pole and
was too frightened to come down. <ambrose> began to talk about turnips, so dully and so long
that <lark> climbed down to make it stop. By way of thanks, <lark.they> gave <suri>
<mirror.introduced>.

event: The other one
needs: suri at road, ambrose at road, duchess at lair, duchess has rain_jug, suri has mirror
then: suri has rain_jug, duchess gone, mirror gone
At <lair>, <suri> and <ambrose> found <duchess> gloating over <rain_jug by duchess>. "That's
nothing," said <suri>. "I know someone who has one just like it," and <suri.they> held up
<mirror>. <duchess> could not bear it. <duchess.they> let go of <rain_jug> to snatch the other
one, and fell in after it, head over heels. <suri> caught <rain_jug.taken> and dropped
<mirror> down a well, and they were back on <road> by lunchtime.

event: Perfectly safe
needs: suri at road, ambrose at road, bashir at home, suri has rain_jug
then: suri at home, ambrose at home, bashir has rain_jug, did locking_up
When <suri> and <ambrose> brought <rain_jug by suri> into <home>, <bashir> took charge of it
at once. It must never be stolen again, <bashir.they> said. So it was put in a chest, and the
chest in a cellar, and nobody was allowed to go near it. It was now perfectly safe. And still
<trouble>.

event: The breaking
needs: suri at home, ambrose at home, bashir at home, bashir has rain_jug, after locking_up
then: suri has rain_jug, rain_jug gone
On the third night, while <ambrose> kept <bashir> talking, <suri> stole
<rain_jug.taken by suri> from the cellar, carried it to the highest roof in <home>, and let
go. It broke into more pieces than there were people. For a moment nothing happened, and then
<mending>. There has been enough for the whole world ever since, for what belongs to nobody
can't be stolen. <bashir> was furious for a year, and now says that it was <bashir.their>
idea.
