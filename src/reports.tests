import ./model { cat_record }

test "a report may go anywhere on a drive that the backups don't need" {
  for path in [
    "offload.txt",
    "jobs/smith/offload.txt",
    ".hidden/..x/été 2",
    "originals.txt",
    "originals-list/offload.txt",
    "jobs/originals/offload.txt",
    "jobs/records/smith/{cat_record}",
    "records/offload.txt",
    "records/smith/offload.txt",
  ] {
    expect ReportPath.of(path) is not none
  }
}

test "a report's path names a file, and can't leave the drive" {
  for path in ["", ".", "..", "/", "/x", "x/", "x//y", "./x", "../one/x", "x/../../y", "x\0"] {
    expect ReportPath.of(path) is none
  }
}

test "a report can't be in the way of the backups, even on a disk like exFAT" {
  for path in [
    "originals",
    "originals/DCIM",
    "set-aside",
    "set-aside/run/offload.txt",
    ".offload-drafts",
    ".offload-drafts/offload.txt",
    "records",
    "records/smith",
    "records/smith/{cat_record}",
    "records/smith/{cat_record}/offload.txt",
  ] {
    for spelling in [copy path, path.upper_ascii(), "{path.replace("/", "./")}.."] {
      expect ReportPath.of(spelling) is none
    }
  }
}

test "whatever the program keeps on a drive, no report can have its name or a folder's above it" (
  file: Text,
  contents: List<u8>,
) {
  digest = sha256.sha256(contents)
  for path in [
    naming.copy_path(file, digest),
    naming.record_path("Day_2-b", naming.tag_of(digest)),
    naming.set_aside_path("run", file),
    naming.draft_path(contents),
  ] {
    var rest = path[..]
    loop {
      expect ReportPath.of(rest) is none
      rest = rest[..rest.bytes.find_last('/') else break]
    }
  }
}
