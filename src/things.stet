// Every object that appears in a tale.

// An object can stand in for any other of its kind. The prize is what the rival has stolen.
pub type Kind = prize | blade | light | cord | food | pipe | mirror

pub table Thing | kind: Kind | known_as: Str   | introduction: Str {
  tide_bell     | :prize     | "the tide bell" | "the tide bell"
  knife         | :blade     | "the knife"     | "a knife worn thin as a willow leaf"
  lantern       | :light     | "the lantern"   | "a little horn lantern"
}
