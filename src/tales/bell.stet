import ../events { Event }
import ../words { Setting }

pub const setting = Setting {
  home: "Gullhaven",
  road: "the salt road",
  lair: "the Salt House",
  trouble: "the boats lay on their sides in the mud",
  mending: "the tide came running up the harbor and lifted every boat",
}

pub const telling: List<Event> = [
  Event(
    "The tide is stolen",
    needs: [],
    consequences: [
      :moves(:maren, :home),
      :moves(:oda, :home),
      :moves(:salt_king, :lair),
      :gets(:salt_king, :tide_bell),
    ],
    text: """
      In <home> the tide did not come by itself. It had to be rung for, and the one who rang was
      <oda.introduced>. But one night <salt_king.introduced> carried <tide_bell.introduced> off to
      <lair>, so that the sea would dry up and leave him its salt. Everyone agreed that somebody
      should go after it, and everyone looked at <maren.introduced>.
      """,
  ),
  Event(
    "A parting gift",
    needs: [:at(:maren, :home), :at(:oda, :home)],
    consequences: [:gets(:maren, :knife), :moves(:maren, :road)],
    text: """
      <oda> walked with <maren> as far as the last house, and there brought out <knife.introduced>.
      "It is no use for fighting," said <oda>, "but most trouble is only something tied too tight."
      So <maren> took it, and set out along <road>.
      """,
  ),
  Event(
    "The snare",
    needs: [:at(:maren, :road), :has(:maren, :knife)],
    consequences: [:moves(:pike, :road)],
    text: """
      One noon <maren> heard swearing in the bracken, and there was <pike.introduced>, hanging
      upside down in a snare. <maren> cut the cord with <knife>. "I was just about to do that
      myself," said <pike>, and came along, so as not to be in anybody's debt.
      """,
  ),
  Event(
    "A long story",
    needs: [:at(:maren, :road), :at(:pike, :road)],
    consequences: [:moves(:whelk, :wayside), :gets(:maren, :lantern)],
    text: """
      At dusk <maren> and <pike> came upon <whelk.introduced>, who had a story to tell and had never
      found anyone to hear the end of it. They listened until their feet went numb. It was not a
      good story. But <whelk> wept for joy, and gave <maren> <lantern.introduced>.
      """,
  ),
  Event(
    "The wager",
    needs: [
      :at(:maren, :road),
      :at(:pike, :road),
      :at(:salt_king, :lair),
      :has(:salt_king, :tide_bell),
      :has(:maren, :lantern),
    ],
    consequences: [:gets(:maren, :tide_bell)],
    text: """
      At last <maren> and <pike> came to <lair>, where <salt_king> had never been known to refuse a
      wager. "Fill my hall from wall to wall in an hour," said <salt_king>, "and
      <tide_bell.mentioned> is yours. Fail, and you sweep it for ever." <maren> closed the shutters
      and sat on the floor, while <pike> went quietly to pieces. At the last minute <maren> lit
      <lantern>, and the hall was full to the rafters. They walked out with
      <tide_bell.taken by maren> while <salt_king> was still searching the corners for a gap.
      """,
  ),
  Event(
    "The rope bridge",
    needs: [
      :at(:maren, :road),
      :at(:pike, :road),
      :at(:salt_king, :lair),
      :has(:maren, :tide_bell),
      :has(:maren, :knife),
    ],
    consequences: [:leaves(:salt_king)],
    text: """
      But before long <salt_king> wanted <tide_bell.mentioned> back, and came down <road> like bad
      weather. <maren> and <pike> ran until they had crossed a gorge by a bridge of ropes. "Go
      home," called <maren>, and laid <knife> against the knot. <salt_king> laughed, and stepped
      onto the bridge. It is a very deep gorge, and some say that <salt_king.they> is falling still.
      """,
  ),
  Event(
    "A hero's welcome",
    needs: [:at(:maren, :road), :at(:pike, :road), :at(:oda, :home), :has(:maren, :tide_bell)],
    consequences: [:moves(:maren, :home), :moves(:pike, :home)],
    text: """
      When <maren> brought <tide_bell> into <home>, <mending>. <oda> looked <maren.them> up and down
      and said, "You took your time," and then had to go and stand behind the woodpile for a while.
      As for <pike>, <pike.they> told the tale every night for twenty years, and by the end <maren>
      was hardly in it at all.
      """,
  ),
]
