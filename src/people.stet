// Someone who appears in a tale. In a grafted branch, the people of its own tale are the roles.

// What a person is to their tale. The gardener casts like for like when it can.
pub type Part = hero | rival | elder | friend | wayfarer

pub table Pronouns | they: Str | them: Str | their: Str {
  she              | "she"     | "her"     | "her"
  he               | "he"      | "him"     | "his"
}

// A person is introduced as "{calling} called {known_as}". With their tale's name in it, a
// character is never equal to one from another tale.
pub data Character {
  key: Text,
  tale: Text,
  part: Part,
  pronouns: Pronouns,
  known_as: Text,
  calling: Text,
}

pub type Person = Frozen<Character>
