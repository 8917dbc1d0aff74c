#!/bin/sh
# Plants ten of the largest tales in the built program, $PROGRAM, and times their cuts. Then tries
# files that are huge or have no end.
set -eu

friends='al bo cy di ed'
things='a b c d e f g h i j k'

# Any of the five friends can play any other, so a join has 120 castings to try. Every event moves
# everyone and passes every object on. With $2 set to "late", each tale's first event leaves out
# the friends and the objects, and then most joins are refused only after every casting is tried.
largest() {
  printf 'tale: %s\ntitle: Large\nhome: Home\nroad: Road\nlair: Lair\n' "$1"
  printf 'trouble: all was ill\nmending: all was well\n'
  echo "person: hero | hero | she | Hero $1 | a girl"
  echo "person: rival | rival | he | Rival $1 | a man"
  for who in $friends; do echo "person: $who | friend | he | Friend $who $1 | a man"; done
  echo "object: prize | prize | the prize | a prize"
  for what in $things; do echo "object: $what | $3 | the thing $what $1 | a thing"; done

  needs='' holder='' place=home
  for event in $(seq 15); do
    printf 'event: Number %s\nneeds: %s\n' "$event" "$needs"
    then='' words='' form=''
    if [ "$event" = 1 ]; then
      words='<hero.introduced>, <rival.introduced> and <prize.introduced>.'
      if [ "$2" = late ]; then
        printf 'then: hero at home, rival at lair, rival has prize\n%s\n' "$words"
        needs='rival has prize'
        continue
      fi
    fi

    if [ -z "$holder" ]; then form=.introduced; fi
    case $holder in al) holder=bo place=road ;; bo) holder=cy place=wayside ;; *) holder=al place=home ;; esac
    for who in $friends; do
      then="$then, $who at $place" words="$words Along came <$who$form>, and <$who.they> sang."
    done

    for what in $things; do
      then="$then, $holder has $what"
      words="$words There lay <$what${form:-.mentioned}>. <$holder> took <$what.taken>."
    done

    needs="hero at $place, rival at lair, rival has prize$then"
    printf 'then: %s\n%s <hero> saw <rival>.\n' "$needs" "$words"
  done
}

for start in early late; do
  for kind in blade own; do
    rm -f ./*.tale
    for name in a b c d e f g h i j; do
      largest "$name" "$start" "$(echo $kind | sed "s/own/$name/")" > "$name.tale"
    done

    for cut in 'a 1' 'a 13' 'a 14' 'bell 3'; do
      echo "cut $cut" | timeout 5 "$PROGRAM" ./*.tale > out
      grep -q '^You cut' out
    done

    # Every event needs the one before it, so none can be left out of the longest branch.
    { echo 'cut a 1'; seq 3 14 | sed 's/^/graft b 2 without /'; } | "$PROGRAM" ./*.tale > out
    test "$(grep -c "^The join won't take. The branch assumes" out)" = 12
  done
done

comb="$(dirname "$0")/../examples/comb.tale"
repeated() { yes "$1" | head -n "$2" | tr -d '\n'; }

# A tale of 20 MB is planted, grafted and saved. Most of that is its events' titles, which have no
# limit. Their words are full of slots for the longest name that a place can have.
{
  sed "s/Millbrook/$(repeated M 300)/" "$comb"
  for event in $(seq 11); do
    printf '\nevent: %s\n%s\n' "$(repeated 'And so on.' 200000)" "$(repeated '<home> ' 714)ok"
  done
} > long.tale
printf 'cut comb 14\ngraft spindle 6\nsave 1 story\nsave comb copy\n' | "$PROGRAM" long.tale > out
test "$(grep -c '^Saved' out)" = 2
test "$(wc -c < story)" -gt $((10 * 714 * 300))
cmp long.tale copy

# It gives its longest branch too, with one of those events left out.
printf 'cut bell 1\ngraft comb 2 without 14\nread 1\n' | "$PROGRAM" long.tale > out
test "$(grep -cw 'ok$' out)" = 10

# A hero with the longest name fills every slot that the words have room for.
long_named() {
  printf 'tale: %s\ntitle: T\nhome: H\nroad: R\nlair: L\ntrouble: T\nmending: M\n' "$1"
  printf 'person: a|hero|he|%s|x\nperson: b|rival|he|B|x\nobject: p|prize|P|P\n' "$(repeated é 288)"
  printf 'event: E\nthen: a at home, b at lair, b has p\n'
  echo '<a.introduced> <b.introduced> <p.introduced>'
  for event in $(seq 14); do printf 'event: E\n%s..\n' "$(repeated '<a>' 1666)"; done
}

for name in a b c d e f g h i j; do long_named "$name" > "$name.tale"; done
printf 'cut a 14\ngraft b 2 without 3\n' | timeout 5 "$PROGRAM" ./?.tale > out
grep -q '^The join takes' out

# So does an object that the rival uses, with a capital each time.
for name in a b c d e f g h i j; do
  long_named "$name" \
    | sed "s/^<a><a>.*/needs: b has p\n<b> $(repeated '<P> ' 1249)/" > "$name.tale"
done
echo 'cut a 14' | timeout 5 "$PROGRAM" ./?.tale > out
grep -q '^  graft j  *2\*' out

# An event with 20 MB of words is refused.
{ cat "$comb"; yes 'And so on.' | head -n 2000000; } > wordy.tale
echo 'plant wordy.tale' | "$PROGRAM" > out
grep -q '^wordy.tale:33: .* 5,000 ' out

printf 'plant /dev/zero\nplant .\n' | "$PROGRAM" > out
test "$(grep -c "^Can't read" out)" = 2
