test "paths that may be different files are different originals" {
  other = each("old/A.jpg", "/old/a.jpg", "olda.jpg", "link/../old/a.jpg", `old\a.jpg`)
  expect original_of(other) != original_of("old/a.jpg")
}

// Takes out "./" and repeated slashes, one at a time, until none is left.
fn plainly_spelled(path: Str) -> Text {
  var spelling = "{path}/"
  loop {
    shorter = spelling.replace("//", "/").replace("/./", "/")
    if shorter == spelling { return spelling.trim_prefix("./") }
    spelling = shorter
  }
}

test "two short paths are one original just if they differ only in ./ or in slashes" {
  var originals = Map<Text, Original>(), spellings = Map<Original, Text>()
  var paths: List<Text> = [""]
  for _ in 0..6 {
    paths = paths.flat_map(path => ["a", "A", ".", "/", " ", `\`].map(next => "{path}{next}"))
    for path in paths {
      (spelling, original) = (plainly_spelled(path), original_of(path))
      expect originals.get_or_insert(spelling, original) == original
      expect spellings.get_or_insert(original, spelling) == spelling
    }
  }
}

test "a folder with any name makes a different original" (folder: Text) {
  is_here = folder.split('/').all(step => step is "" | ".")
  expect (original_of("2019/{folder}/a.jpg") == original_of("2019/a.jpg")) == is_here
}
