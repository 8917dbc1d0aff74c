// Everyone who appears in a tale. In a grafted branch, the people of its own tale are the roles.

// What a person is to their tale. The gardener casts like for like when it can.
pub type Part = hero | rival | elder | friend | wayfarer

pub table Pronouns | they: Str | them: Str | their: Str {
  she              | "she"     | "her"     | "her"
  he               | "he"      | "him"     | "his"
}

// A person is introduced as "{calling} called {known_as}".
pub table Person | part: Part | pronouns: Pronouns | known_as: Str         | calling: Str {
  maren          | :hero      | :she               | "Maren"               | "a net-mender"
  salt_king      | :rival     | :he                | "the Salt King"       | "a dry old miser"
  oda            | :elder     | :she               | "Oda"                 | "a fisherman's widow"
  pike           | :friend    | :he                | "Pike"                | "a one-legged heron"
  whelk          | :wayfarer  | :she               | "Dame Whelk"          | "a retired pirate"
  tobin          | :hero      | :he                | "Tobin"               | "a chimney sweep"
  frost          | :rival     | :she               | "Widow Frost"         | "a tall pale woman"
  ash            | :elder     | :he                | "Gaffer Ash"          | "an old charcoal burner"
  bramble        | :friend    | :she               | "Bramble"             | "a nanny goat"
  jory           | :wayfarer  | :he                | "Jory"                | "a tinker"
  ilse           | :hero      | :she               | "Ilse"                | "a lamplighter's daughter"
  tock           | :rival     | :he                | "Doctor Tock"         | "a clockmaker"
  wick           | :elder     | :she               | "Mother Wick"         | "a midwife"
  thimble        | :friend    | :she               | "Thimble"             | "a gray cat"
  grebe          | :wayfarer  | :he                | "Grebe"               | "a long-faced eel catcher"
  anselm         | :hero      | :he                | "Anselm"              | "a foundling"
  tallyman       | :rival     | :he                | "the Tallyman"        | "a collector of debts"
  pell           | :elder     | :she               | "Miss Pell"           | "a schoolmistress"
  monday         | :friend    | :he                | "Monday"              | "a scarecrow"
  hesper         | :wayfarer  | :she               | "Hesper"              | "a beekeeper"
  suri           | :hero      | :she               | "Suri"                | "a well-digger's apprentice"
  duchess        | :rival     | :she               | "the Duchess of Dust" | "a great lady"
  bashir         | :elder     | :he                | "Uncle Bashir"        | "a careful headman"
  ambrose        | :friend    | :he                | "Ambrose"             | "a very large toad"
  lark           | :wayfarer  | :she               | "Lark"                | "an acrobat"
  corin          | :hero      | :he                | "Corin"               | "a ploughboy"
  magpie         | :rival     | :she               | "the Magpie Queen"    | "a glittering thief"
  tuckett        | :elder     | :she               | "Nan Tuckett"         | "a henwife"
  patience       | :friend    | :she               | "Patience"            | "a plain-spoken donkey"
  osk            | :wayfarer  | :he                | "Osk"                 | "a cheerful beggar"
}
