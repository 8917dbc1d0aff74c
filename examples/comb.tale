tale: comb
title: The Comb of the Wind
home: Millbrook
road: the chalk road
lair: the Still House
trouble: the mill stood idle
mending: the wind got up and every sail turned
person: wren | hero | she | Wren | a miller's girl
person: hush | rival | he | Lord Hush | a light sleeper
person: dob | friend | he | Dob | a lame fox
object: comb | prize | the wind comb | the wind comb
object: shears | blade | the shears | a pair of sheep shears
deed: promise | the promise

event: The wind drops
then: wren at home, hush at lair, hush has comb
<hush.introduced> took <comb.introduced> away to <lair>.
In <home> <trouble>, and <wren.introduced> had nothing to grind.

event: Setting out
needs: wren at home
then: wren at road, wren has shears, dob at road
<wren> packed <shears.introduced> and set out along <road>.
There <wren.they> met <dob.introduced>, who knew the way.

event: A quiet word
needs: wren at road, dob at road, hush at lair, hush has comb, wren has shears
then: wren has comb, did promise
At <lair>, <wren> snipped the bell pull with <shears>.
"No more noise at night," <dob> promised.
<hush> yawned, and <wren> picked up <comb.taken by wren>.

event: Full sail
needs: wren at road, dob at road, wren has comb, after promise
then: wren at home, dob at home
<wren> carried <comb> into <home>, and <mending>.
<dob> saw to it that the nights were quiet.
