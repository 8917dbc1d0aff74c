// An object that appears in a tale.

// An object can stand in for any other of its kind, which may be any word. With its tale's name in
// it, an item is never equal to one from another tale.
pub data Item { key: Text, tale: Text, kind: Text, known_as: Text, introduction: Text }

pub type Thing = Frozen<Item>

// The prize is what the rival has stolen.
pub fn Item.is_prize(self) -> Bool { @kind == "prize" }
