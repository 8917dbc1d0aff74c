// Where a sentence ends decides who uses an object, and what gets a capital.
import ./helpers { after_planting, comb, combs_last_line, edited }

test "an object is refused to someone who doesn't have it, however the sentence is punctuated" {
  line = each(
    "<dob> told Mr. Miller to hold <wren> back, and hid <comb>.",
    "<wren> said, “Good night.” <dob> waved <comb by wren>.",
  )
  expect after_planting(edited(comb, [(combs_last_line, line)])).starts_with("comb.tale:33: ")
}

test "an object's holder may use it, however the sentence is punctuated" {
  line = each(
    "<dob> said, “Good night.” <wren> put <comb> away.",
    "<dob> said, 'Good night.' <wren> put <comb> away.",
    "<wren> thanked Mr. Miller, and put <comb> away.",
  )
  expect after_planting(edited(comb, [(combs_last_line, line)])).starts_with("Planted comb")
}
