tale: egg
title: The Morning Egg
home: Eastering
road: the owl road
lair: Jackdaw Castle
trouble: it was always four o'clock at night
mending: the sun came up like a shout, with every rooster in the county behind it
excuse: did not like the look of this, and came along to say so
person: corin | hero | he | Corin | a ploughboy
person: magpie | rival | she | the Magpie Queen | a glittering thief
person: tuckett | elder | she | Nan Tuckett | a henwife
person: patience | friend | she | Patience | a plain-spoken donkey
person: osk | wayfarer | he | Osk | a cheerful beggar
object: morning_egg | prize | the morning egg | the morning egg
object: sickle | blade | the sickle | a sickle as bright as the new moon
object: pie | food | the pie | a cold mutton pie
deed: quarrel | the last quarrel

event: The short straw
then: corin at home, tuckett at home, magpie at lair, magpie has morning_egg
Each day in <home> was hatched from <morning_egg.introduced>, which <tuckett.introduced> kept
warm in her apron. It shone so that <magpie.introduced> had to have it, and she bore it off to
<lair>. After that <trouble>. They drew straws in the dark for who should go, and the short
one went to <corin.introduced>, who had never owned a thing in his life.

event: A loan
needs: corin at home, tuckett at home
then: corin has sickle, corin at road
All <home> turned out to cheer, though nobody offered to come. <tuckett> pushed through the
crowd with <sickle.introduced>. "This is a loan," said <tuckett>. "Mind you bring back what
isn't yours." <corin> promised, and set out along <road>.

event: The thorn hedge
needs: corin at road, corin has sickle
then: patience at road
A hedge of thorns had grown across the way, and stuck fast in the middle was
<patience.introduced>. <corin> hacked with <sickle> until they were both through, and then
hacked some more. "I had better come too," said <patience>. "You look like someone who needs
telling when to stop."

event: Putting things down
needs: corin at road, patience at road
then: osk at wayside, corin has pie
<corin> and <patience> shared a ditch with <osk.introduced>, who had once been rich, and had
hated every hour of it. "Getting is easy," said <osk>. "It's the putting down that wants
practice." To show how it was done, <osk.they> gave <corin> <pie.introduced>, and it took
<osk.them> only three tries.

event: The heap
needs: corin at road, patience at road, magpie at lair, magpie has morning_egg, corin has pie
then: pie gone, corin has morning_egg, magpie gone
Seven dogs guarded <lair>. <corin> threw them <pie>, and walked in with <patience>, and found
<magpie> sitting on top of everything that <magpie.they> had ever taken. <corin> pulled
<morning_egg.taken> from the very bottom of the heap. The heap thought about it, and came
down, and that was the end of <magpie>. It took the two of them a day to dig their way out to
<road>.

event: One more look
needs: corin at road, patience at road, corin has morning_egg
then: patience gone, did quarrel
That night <corin> unwrapped <morning_egg>, only to see that it was safe. The next night
<corin.they> looked for longer. "They lost it once," <corin.they> said. "They would only lose
it again." <patience> said what a friend has to say, and said it three times, and then went
away over the hill for good.

event: The new keeper
needs: corin at road, tuckett at home, corin has morning_egg, after quarrel
then: corin at wayside
<corin> built a wall around <morning_egg>, just for the time being, and then a roof, and then
a door with a lock. People have a new name for <corin.them> now, and they use it to frighten
children. In <home>, year after year, <trouble>, and at last even <tuckett> gave up watching
the road. But they say that somebody young set out from there last week, so it may be that the
tale is only beginning.
