tale: bell
title: The Bell That Called the Tide
home: Gullhaven
road: the salt road
lair: the Salt House
trouble: the boats lay on their sides in the mud
mending: the tide came running up the harbor and lifted every boat
excuse: knew exactly how such things should be done
person: maren | hero | she | Maren | a net-mender
person: salt_king | rival | he | the Salt King | a dry old miser
person: oda | elder | she | Oda | a fisherman's widow
person: pike | friend | he | Pike | a one-legged heron
person: whelk | wayfarer | she | Dame Whelk | a retired pirate
object: tide_bell | prize | the tide bell | the tide bell
object: knife | blade | the knife | a knife worn thin as a willow leaf
object: lantern | light | the lantern | a little horn lantern

event: The tide is stolen
then: maren at home, oda at home, salt_king at lair, salt_king has tide_bell
In <home> the tide did not come by itself. It had to be rung for, and the one who rang was
<oda.introduced>. But one night <salt_king.introduced> carried <tide_bell.introduced> off to
<lair>, so that the sea would dry up and leave him its salt. Everyone agreed that somebody
should go after it, and everyone looked at <maren.introduced>.

event: A parting gift
needs: maren at home, oda at home
then: maren has knife, maren at road
<oda> walked with <maren> as far as the last house, and there brought out <knife.introduced>.
"It is no use for fighting," said <oda>, "but most trouble is only something tied too tight."
So <maren> took it, and set out along <road>.

event: The snare
needs: maren at road, maren has knife
then: pike at road
One noon <maren> heard swearing in the bracken, and there was <pike.introduced>, hanging
upside down in a snare. <maren> cut the cord with <knife>. "I was just about to do that
myself," said <pike>, and came along, so as not to be in anybody's debt.

event: A long story
needs: maren at road, pike at road
then: whelk at wayside, maren has lantern
At dusk <maren> and <pike> came upon <whelk.introduced>, who had a story to tell and had never
found anyone to hear the end of it. They listened until their feet went numb. It was not a
good story. But <whelk> wept for joy, and gave <maren> <lantern.introduced>.

event: The wager
needs: maren at road, pike at road, salt_king at lair, salt_king has tide_bell, maren has lantern
then: maren has tide_bell
At last <maren> and <pike> came to <lair>, where <salt_king> had never been known to refuse a
wager. "Fill my hall from wall to wall in an hour," said <salt_king>, "and
<tide_bell.mentioned> is yours. Fail, and you sweep it for ever." <maren> closed the shutters
and sat on the floor, while <pike> went quietly to pieces. At the last minute <maren> lit
<lantern>, and the hall was full to the rafters. They walked out with
<tide_bell.taken by maren> while <salt_king> was still searching the corners for a gap.

event: The rope bridge
needs: maren at road, pike at road, salt_king at lair, maren has tide_bell, maren has knife
then: salt_king gone
But before long <salt_king> wanted <tide_bell.mentioned> back, and came down <road> like bad
weather. <maren> and <pike> ran until they had crossed a gorge by a bridge of ropes. "Go
home," called <maren>, and laid <knife> against the knot. <salt_king> laughed, and stepped
onto the bridge. It is a very deep gorge, and some say that <salt_king.they> is falling still.

event: A hero's welcome
needs: maren at road, pike at road, oda at home, maren has tide_bell
then: maren at home, pike at home
When <maren> brought <tide_bell> into <home>, <mending>. <oda> looked <maren.them> up and down
and said, "You took your time," and then had to go and stand behind the woodpile for a while.
As for <pike>, <pike.they> told the tale every night for twenty years, and by the end <maren>
was hardly in it at all.
