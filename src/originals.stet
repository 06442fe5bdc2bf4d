// Which original a catalog's `file` stands for.

// The same for any two spellings of a path that differ only in "./" or in repeated slashes.
pub type Original = distinct Text

spec fn steps_of(path: [u8]) -> [[u8]] {
  path.parts('/').filter(step => step != "" and step != ".")
}

// Case and ".." are left alone, since only the disk could tell whether they lead to the same file.
pub fn original_of(file: Str) -> Original {
  claim never panics

  // No step is lost or changed, so paths with different steps are different originals.
  claim steps_of(Text(result)) == steps_of(file)
  claim Text(result).starts_with("/") == file.starts_with("/")

  steps = file.split('/').filter(step => step != "" and step != ".")
  root = if file.starts_with("/") { "/" } else { "" }
  Original("{root}{steps.join("/")}")
}
