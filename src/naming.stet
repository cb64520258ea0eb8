// Where things go on a drive, and when they're restored. A copy's name depends only on the
// original's path and contents, so the order of the cards, and what a drive already holds, can't
// change it.
import codec
import system

pub type Digest = [u8; 32]

// It names a folder on the drives.
pub type Shoot = Text where 1 <= it.size <= 64 and it.bytes.all(byte => shoot_bytes.has(byte))
const shoot_bytes = ascii_set_where(c => c is 'a'..='z' | 'A'..='Z' | '0'..='9' | '-' | '_')

const originals_folder = "originals"
const record_extension = ".sha256"

// Unfinished copies are kept apart from the originals, so that nothing on a card can be taken for
// one, and nobody takes one for a picture.
pub const drafts_folder = ".offload-drafts"

// How much of the SHA-256 goes in a name. 128 bits can't collide by accident.
const tag_bytes = 16

// The longest name that common file systems take.
const max_name_bytes = 255

// dd is given a folder's path and a file's together, with this program's own names between, and the
// system takes 4,095 bytes at most.
const max_path_bytes = 2000

// Anything longer is taken as part of the stem, so that there's always room for the tag.
const max_extension_bytes = 16

// The folders are spelled out here, so that a slip in a constant can't bring them together.
pub spec fn is_copy(path: Str) -> Bool { path.starts_with("originals/") }
pub spec fn is_record(path: Str) -> Bool { path.starts_with("records/") }
pub spec fn is_draft(path: Str) -> Bool { path.starts_with(".offload-drafts/") }

// Returns the path of a card's file on a drive: DCIM/A.JPG becomes originals/DCIM/A-<tag>.JPG.
pub fn copy_path(path: Str, digest: Digest) -> Text uses nothing {
  claim is_copy(result) and is_tagged(result, digest)

  // The last name in it fits on the drive.
  claim result.bytes.find_last('/') is some(slash) and result.size - slash - 1 <= 255

  (folder, name) = split_folder(path)
  (stem, extension) = split_extension(name)
  room = max_name_bytes - "-".size - 2 * tag_bytes - extension.size
  "{originals_folder}/{folder}{stem.first_bytes(room)}-{tag_of(digest)}{extension}"
}

// The limit is on the bytes that the system sees, even if they aren't UTF-8.
pub fn is_too_long(path: Str) -> Bool { system.raw_name_bytes(path).size > max_path_bytes }

pub fn tag_of(digest: Digest) -> Text { codec.hex(digest[..tag_bytes]) }

pub fn records_folder(shoot: Shoot) -> Text { "records/{shoot}" }

pub fn record_path(shoot: Shoot, tag: Str) -> Text {
  "{records_folder(shoot)}/{tag}{record_extension}"
}

// Returns none unless a record could have this name.
pub fn tag_of_record(name: Str) -> Str? {
  tag = try name.strip_suffix(record_extension)
  is_tag = tag.size == 2 * tag_bytes and tag.bytes.all(c => c is '0'..='9' | 'a'..='f')
  if is_tag { tag } else { none }
}

// Where a card's file belongs in the folder that it's restored into.
pub fn restored_path(tag: Str, path: Str) -> Text { "{tag}/{path}" }

// Whether the path ends with the first 128 bits of this digest, and perhaps an extension.
pub spec fn is_tagged(path: Str, digest: Digest) -> Bool {
  any extension_size in 0..=16 { has_tag(path, digest, extension_size) }
}

// An extension's dot can't be part of a tag, so a name has only one place for its tag.
spec fn has_tag(path: [u8], digest: Digest, extension_size: Int) -> Bool {
  end = path.size - extension_size
  32 <= end <= path.size
    and codec.hex_decoded(path[end - 32..end]) == some(digest[..16])
    and (extension_size == 0 or path[end] == '.')
}

// Whatever their paths, and however those are shortened, two pictures get different names, unless
// the first 128 bits of their checksums are the same.
pub proof fn different_pictures_get_different_names(
  one_path: Str,
  one: Digest,
  other_path: Str,
  other: Digest,
) {
  require one[..16] != other[..16]
  claim copy_path(one_path, one) != copy_path(other_path, other)
}

pub fn draft_path(random: [u8]) -> Text {
  claim is_draft(result)

  "{drafts_folder}/{codec.hex(random)}.part"
}

// Where a run keeps whatever had the name of a copy, a record or the report, and had to make way.
pub fn set_aside_path(run: Str, path: Str) -> Text { "set-aside/{run}/{path}" }

// The folder keeps its slash, and is empty for a file at the top.
fn split_folder(path: Str) -> (Str, Str) {
  slash = path.bytes.find_last('/') else return ("", path)
  (path[..slash + 1], path[slash + 1..])
}

// The extension keeps its dot. A hidden file's leading dot doesn't begin one.
fn split_extension(name: Str) -> (Str, Str) {
  dot = name.bytes.find_last('.') else return (name, "")
  if dot == 0 or name.size - dot > max_extension_bytes { return (name, "") }
  (name[..dot], name[dot..])
}
