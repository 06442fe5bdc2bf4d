// Which original a catalog's `file` stands for.

// The same for any two spellings of a path that differ only in "./" or in repeated slashes.
pub type Original = distinct Text

// Case and ".." are left alone, since only the disk could tell whether they lead to the same file.
pub fn original_of(file: Str) -> Original {
  claim never panics

  steps = file.split('/').filter(step => step != "" and step != ".")
  root = if file.starts_with("/") { "/" } else { "" }
  Original("{root}{steps.join("/")}")
}

test "paths that may be different files are different originals" {
  other = each("old/A.jpg", "/old/a.jpg", "olda.jpg", "link/../old/a.jpg", `old\a.jpg`)
  expect original_of(other) != original_of("old/a.jpg")
}
