// Everyone who appears in a tale. In a grafted branch, the people of its own tale are the roles.

// What a person is to their tale. The gardener casts like for like when it can.
pub type Part = hero | rival | elder | friend | wayfarer

pub table Pronouns | they: Str | them: Str | their: Str {
  she              | "she"     | "her"     | "her"
  he               | "he"      | "him"     | "his"
}

// A person is introduced as "{calling} called {known_as}".
pub table Person | part: Part | pronouns: Pronouns | known_as: Str   | calling: Str {
  maren          | :hero      | :she               | "Maren"         | "a net-mender"
  salt_king      | :rival     | :he                | "the Salt King" | "a dry old miser"
  oda            | :elder     | :she               | "Oda"           | "a fisherman's widow"
  pike           | :friend    | :he                | "Pike"          | "a one-legged heron"
  whelk          | :wayfarer  | :she               | "Dame Whelk"    | "a retired pirate"
}
