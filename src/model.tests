// The tests' own model of the rules in README.md, with samples. It uses none of the program's code.
import codec
import sha256

pub fn tag_of(contents: [u8]) -> Text { codec.hex(sha256.sha256(contents))[..32] }

// A file's line in its card's record.
pub fn line_of(path: Str, contents: [u8]) -> Text {
  "{codec.hex(sha256.sha256(contents))}  {path}\n"
}

// Where a .JPG file's copy belongs.
pub fn copy_path_of(path: Str, contents: [u8]) -> Text {
  "originals/{path.trim_suffix(".JPG")}-{tag_of(contents)}.JPG"
}

// Two cards each have just DCIM/IMG_1.JPG, which holds "cat" on one and "dog" on the other. These
// were taken from what sha256sum prints.
pub const cat_copy = "originals/DCIM/IMG_1-77af778b51abd4a3c51c5ddd97204a9c.JPG"
pub const dog_copy = "originals/DCIM/IMG_1-cd6357efdd966de8c0cb2f876cc89ec7.JPG"

// The tags of their records, and the name and the text of the cat's.
pub const cat_tag = "0cdcf0aa3c5865f046cc15a9043d669c"
pub const dog_tag = "484e548c6c3f00fc150ac6b116aea726"
pub const cat_record = "{cat_tag}.sha256"

pub const cat_line =
  "77af778b51abd4a3c51c5ddd97204a9c3ae614ebccb75a606c3b6865aed6744e  DCIM/IMG_1.JPG\n"

// Which of a card's files stall.
pub type BadFiles = List<Bool> where 1 <= it.size <= 9

// The giving-up rule as README.md has it: how many of these files are tried.
pub fn model_tried(bad: [Bool], max_stalls: Int) -> Int {
  for end in max_stalls..bad.size {
    if bad[end - max_stalls..end].all(is_bad => is_bad) { return end }
  }

  bad.size
}
