// Every object that appears in a tale.

// An object can stand in for any other of its kind. The prize is what the rival has stolen.
pub type Kind = prize | blade | light | cord | food | pipe | mirror

pub table Thing | kind: Kind | known_as: Str       | introduction: Str {
  tide_bell     | :prize     | "the tide bell"     | "the tide bell"
  knife         | :blade     | "the knife"         | "a knife worn thin as a willow leaf"
  lantern       | :light     | "the lantern"       | "a little horn lantern"
  ember_pot     | :prize     | "the ember pot"     | "one small ember pot"
  loaf          | :food      | "the loaf"          | "a round barley loaf"
  flute         | :pipe      | "the flute"         | "a flute of alder wood"
  sleep_spindle | :prize     | "the sleep spindle" | "the sleep spindle"
  whistle       | :pipe      | "the whistle"       | "a whistle made from an owl's bone"
  line          | :cord      | "the fishing line"  | "a fishing line with a silver hook"
  naming_slate  | :prize     | "the naming slate"  | "the naming slate"
  candle        | :light     | "the candle"        | "a candle that no wind could put out"
  cake          | :food      | "the honey cake"    | "a honey cake wrapped in a dock leaf"
  rain_jug      | :prize     | "the rain jug"      | "a blue rain jug"
  rope          | :cord      | "the rope"          | "forty feet of good rope"
  mirror        | :mirror    | "the mirror"        | "a mirror of polished copper"
  morning_egg   | :prize     | "the morning egg"   | "the morning egg"
  sickle        | :blade     | "the sickle"        | "a sickle as bright as the new moon"
  pie           | :food      | "the pie"           | "a cold mutton pie"
}
