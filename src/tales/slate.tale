tale: slate
title: The Tallyman's Slate
home: Little Harrow
road: the old toll road
lair: the Counting House
trouble: everyone was called You There
mending: the names came home like rooks at evening, each to its own roof
excuse: had been waiting for someone to say which way to go
person: anselm | hero | he | Anselm | a foundling
person: tallyman | rival | he | the Tallyman | a collector of debts
person: pell | elder | she | Miss Pell | a schoolmistress
person: monday | friend | he | Monday | a scarecrow
person: hesper | wayfarer | she | Hesper | a beekeeper
object: naming_slate | prize | the naming slate | the naming slate
object: candle | light | the candle | a candle that no wind could put out
object: cake | food | the honey cake | a honey cake wrapped in a dock leaf
deed: bargain | the bargain at the scales

event: An old debt
then: anselm at home, pell at home, tallyman at lair, tallyman has naming_slate
Everyone born in <home> was written on <naming_slate.introduced>, which <pell.introduced> kept
behind the school door. Then <tallyman.introduced> took it away to <lair>, against a loan that
nobody could remember. By evening <trouble>, and mothers could not call their children in.
Only one name still worked, having never been written down, and it belonged to
<anselm.introduced>.

event: Strictly forbidden
needs: anselm at home, pell at home
then: anselm has candle, anselm at road
<pell> said that it was far too dangerous, and forbade <anselm> to go, and locked the door.
But <pell.they> left the window open, and on the sill stood <candle.introduced>. <anselm> took
the hint and <candle.taken>, and was on <road> by moonrise.

event: The fork
needs: anselm at road
then: monday at road
Where the way forked stood <monday.introduced>, who had been trying to choose between left and
right since the spring before last. "Left," said <anselm>. "Oh, thank goodness," said
<monday>, and came along, in case there should be any more forks.

event: A voice in the fog
needs: anselm at road, monday at road, anselm has candle
then: hesper at wayside, anselm has cake
In a thick fog <anselm> and <monday> heard someone calling. <anselm> held up <candle> until
<hesper.introduced> came stumbling out of the marsh. "If it's <lair> you want," said <hesper>,
"they say that nothing leaves that place unless something stays." And <hesper.they> gave
<anselm> <cake.introduced>, as one does for a funeral.

event: The front door
needs: anselm at road, monday at road, tallyman at lair, tallyman has naming_slate, anselm has cake
then: anselm at lair, monday at lair, cake gone
<anselm> and <monday> knocked at <lair> and asked politely for <naming_slate.mentioned>.
<tallyman> set them to sort a barn full of sand into light grains and dark, and they did it,
while <anselm> shared out <cake by anselm> a crumb at a time. "Now may we have it?" asked
<anselm>. "I never said that the sand was for anything," said <tallyman>.

event: The scales
needs: anselm at lair, monday at lair, tallyman at lair, tallyman has naming_slate
then: monday has naming_slate, monday at road, anselm gone, did bargain
<anselm> told <tallyman> to name a price, once and for all. <tallyman> set <naming_slate> in
one pan of a great pair of scales, and said, "Whatever balances that, I keep." <anselm> put in
<anselm.their> coat, and then <anselm.their> boots, and the pan never stirred. So
<anselm.they> climbed in after them, and the beam came level. "Take it home," <anselm.they>
told <monday>, "and don't dawdle." Then the door closed between them.

event: An open window
needs: monday at road, pell at home, monday has naming_slate, after bargain
then: monday at home
<monday> carried <naming_slate> all the way to <home>, and <mending>. <pell> looked up the
empty road for a long time, and did not ask. But every night since, they have left one window
open and one bed turned down. For scales do rust, and doors do rot, and the people of <home>
are prepared to wait.
