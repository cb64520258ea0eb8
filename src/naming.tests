import sha256

// Users' drives hold these names, so a change here would copy everything a second time.
const abc_tag = "ba7816bf8f01cfea414140de5dae2223"

fn path_of_abc(path: Str) -> Text { copy_path(path, sha256.sha256("abc")) }

test path_of_abc {
  "DCIM/100CANON/IMG_0001.JPG" => "originals/DCIM/100CANON/IMG_0001-{abc_tag}.JPG"
  "clip.tar.gz"                => "originals/clip.tar-{abc_tag}.gz"
  "MISC.D/INDEX"               => "originals/MISC.D/INDEX-{abc_tag}"
  "DCIM/.hidden"               => "originals/DCIM/.hidden-{abc_tag}"
  "été.jpg"                    => "originals/été-{abc_tag}.jpg"
}

test "the longest name is shortened to fit, and keeps its tag" {
  expect path_of_abc("{"x".repeat(251)}.JPG") == "originals/{"x".repeat(218)}-{abc_tag}.JPG"
  expect path_of_abc("a.{"x".repeat(253)}") == "originals/a.{"x".repeat(220)}-{abc_tag}"
  expect path_of_abc("{"é".repeat(120)}.MP") == "originals/{"é".repeat(109)}-{abc_tag}.MP"
}

test "different pictures never share a name" (path: Text, other_path: Text, picture: List<u8>) {
  name = copy_path(path, sha256.sha256(picture))
  other = sha256.sha256(picture + [0])
  expect name != copy_path(path, other) and name != copy_path(other_path, other)
}

test "a shoot's name is 1 to 64 ASCII letters, digits, dashes or underscores" {
  for name in ["a", "Day_2-b", "-", "x".repeat(64)] { expect Shoot.of(name) is not none }
  for name in ["", "..", "a/b", "a b", "été", "a\n", "x".repeat(65)] {
    expect Shoot.of(name) is none
  }
}
