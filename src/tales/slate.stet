import ../events { Event }
import ../words { Setting }

pub const setting = Setting {
  home: "Little Harrow",
  road: "the old toll road",
  lair: "the Counting House",
  trouble: "everyone was called You There",
  mending: "the names came home like rooks at evening, each to its own roof",
}

pub const telling: List<Event> = [
  Event(
    "An old debt",
    needs: [],
    consequences: [
      :moves(:anselm, :home),
      :moves(:pell, :home),
      :moves(:tallyman, :lair),
      :gets(:tallyman, :naming_slate),
    ],
    text: """
      Everyone born in <home> was written on <naming_slate.introduced>, which <pell.introduced> kept
      behind the school door. Then <tallyman.introduced> took it away to <lair>, against a loan that
      nobody could remember. By evening <trouble>, and mothers could not call their children in.
      Only one name still worked, having never been written down, and it belonged to
      <anselm.introduced>.
      """,
  ),
  Event(
    "Strictly forbidden",
    needs: [:at(:anselm, :home), :at(:pell, :home)],
    consequences: [:gets(:anselm, :candle), :moves(:anselm, :road)],
    text: """
      <pell> said that it was far too dangerous, and forbade <anselm> to go, and locked the door.
      But <pell.they> left the window open, and on the sill stood <candle.introduced>. <anselm> took
      the hint and <candle.taken>, and was on <road> by moonrise.
      """,
  ),
  Event("The fork", needs: [:at(:anselm, :road)], consequences: [:moves(:monday, :road)], text: """
    Where the way forked stood <monday.introduced>, who had been trying to choose between left and
    right since the spring before last. "Left," said <anselm>. "Oh, thank goodness," said
    <monday>, and came along, in case there should be any more forks.
    """),
  Event(
    "A voice in the fog",
    needs: [:at(:anselm, :road), :at(:monday, :road), :has(:anselm, :candle)],
    consequences: [:moves(:hesper, :wayside), :gets(:anselm, :cake)],
    text: """
      In a thick fog <anselm> and <monday> heard someone calling. <anselm> held up <candle> until
      <hesper.introduced> came stumbling out of the marsh. "If it's <lair> you want," said <hesper>,
      "they say that nothing leaves that place unless something stays." And <hesper.they> gave
      <anselm> <cake.introduced>, as one does for a funeral.
      """,
  ),
  Event(
    "The front door",
    needs: [
      :at(:anselm, :road),
      :at(:monday, :road),
      :at(:tallyman, :lair),
      :has(:tallyman, :naming_slate),
      :has(:anselm, :cake),
    ],
    consequences: [:moves(:anselm, :lair), :moves(:monday, :lair), :spends(:cake)],
    text: """
      <anselm> and <monday> knocked at <lair> and asked politely for <naming_slate.mentioned>.
      <tallyman> set them to sort a barn full of sand into light grains and dark, and they did it,
      while <anselm> shared out <cake by anselm> a crumb at a time. "Now may we have it?" asked
      <anselm>. "I never said that the sand was for anything," said <tallyman>.
      """,
  ),
  Event(
    "The scales",
    needs: [
      :at(:anselm, :lair),
      :at(:monday, :lair),
      :at(:tallyman, :lair),
      :has(:tallyman, :naming_slate),
    ],
    consequences: [
      :gets(:monday, :naming_slate),
      :moves(:monday, :road),
      :leaves(:anselm),
      :does(:bargain),
    ],
    text: """
      <anselm> told <tallyman> to name a price, once and for all. <tallyman> set <naming_slate> in
      one pan of a great pair of scales, and said, "Whatever balances that, I keep." <anselm> put in
      <anselm.their> coat, and then <anselm.their> boots, and the pan never stirred. So
      <anselm.they> climbed in after them, and the beam came level. "Take it home," <anselm.they>
      told <monday>, "and don't dawdle." Then the door closed between them.
      """,
  ),
  Event(
    "An open window",
    needs: [:at(:monday, :road), :at(:pell, :home), :has(:monday, :naming_slate), :after(:bargain)],
    consequences: [:moves(:monday, :home)],
    text: """
      <monday> carried <naming_slate> all the way to <home>, and <mending>. <pell> looked up the
      empty road for a long time, and did not ask. But every night since, they have left one window
      open and one bed turned down. For scales do rust, and doors do rot, and the people of <home>
      are prepared to wait.
      """,
  ),
]
