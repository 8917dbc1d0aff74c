tale: spindle
title: The Town That Could Not Sleep
home: Nodding
road: the poppy road
lair: the Clock Tower
trouble: nobody could sleep a wink
mending: one great yawn went from house to house, and the whole town slept until Sunday
excuse: was not following anybody, and kept two steps behind
person: ilse | hero | she | Ilse | a lamplighter's daughter
person: tock | rival | he | Doctor Tock | a clockmaker
person: wick | elder | she | Mother Wick | a midwife
person: thimble | friend | she | Thimble | a gray cat
person: grebe | wayfarer | he | Grebe | a long-faced eel catcher
object: sleep_spindle | prize | the sleep spindle | the sleep spindle
object: whistle | pipe | the whistle | a whistle made from an owl's bone
object: line | cord | the fishing line | a fishing line with a silver hook
deed: long_way | the long way home

event: Nine nights awake
then: ilse at home, wick at home, tock at lair, tock has sleep_spindle
In <home>, sleep was spun fresh every evening on <sleep_spindle.introduced>, and
<wick.introduced> took it round from door to door. But <tock.introduced> thought sleep a waste
of good hours, and he shut the spindle up in <lair>. By the ninth night the baker was putting
his boots in the oven. The only one who could still walk in a straight line was
<ilse.introduced>.

event: One tune
needs: ilse at home, wick at home
then: ilse has whistle, ilse at road
<wick> knew just one tune, and had been saving it. <wick.they> taught it to <ilse> on
<whistle.introduced>, three notes down and one note up. "Anyone can be loud," said <wick>.
"This is for when that hasn't worked." <ilse> pocketed <whistle.taken>, and set out along
<road>.

event: The follower
needs: ilse at road
then: thimble at road
<ilse> had not gone another mile before <ilse.they> was being followed. It was
<thimble.introduced>, who merely happened to be going the same way. When <ilse> stopped,
<thimble> happened to stop. When the night was cold, <thimble> happened to lie down on the
windy side.

event: The black river
needs: ilse at road, thimble at road
then: grebe at wayside, thimble gone, ilse has line
The way led down to a black river, where <grebe.introduced> had the only boat. "I can take
two," said <grebe>, "but the river keeps one." <ilse> was still arguing when they reached the
middle. "Look, a kingfisher," said <thimble>, and when <ilse> looked round again the seat was
empty. <grebe> would take no fare, and for want of anything to say, gave <ilse>
<line.introduced>.

event: The lullaby
needs: ilse at road, tock at lair, tock has sleep_spindle, ilse has whistle, ilse has line
then: ilse has sleep_spindle
<ilse> came at last to <lair>, where <tock> sat guarding <sleep_spindle by tock> and never so
much as blinked. <ilse> climbed onto the roof and played <whistle> down the chimney, slower
and slower, until one eye closed and then the other. Then <ilse.they> let down <line>, fished
up <sleep_spindle.taken>, and was far along <road> before the snoring stopped.

event: The long way home
needs: ilse at road, ilse has sleep_spindle
then: did long_way
At the first farm on the way back, a woman saw <sleep_spindle.mentioned> and began to cry, for
they had never had such a thing in those parts. <ilse> lent it to her for one night. It was
the same at the next farm, and the next, and <ilse> never did learn how to say no. It is three
days' walk to <home>, and it took <ilse.them> thirty years.

event: A step at the gate
needs: ilse at road, wick at home, ilse has sleep_spindle, after long_way
then: ilse at home
Nobody in <home> knew the gray stranger who walked in with <sleep_spindle by ilse>, not even
when <mending>. But <wick>, who had flatly refused to die in the meantime, heard the step at
the gate and set out a second cup. When the children ask what the journey cost, <ilse> looks
at the fire for a while, and says that it is time they were in bed.
