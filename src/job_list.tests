fn entry(name: Str, command: [u8]) -> Entry { Entry { name, command } }

test "a line is split at the first colon that a space follows, and both parts are trimmed" {
  expect parse("cc: make") == entry("cc", "make")
  expect parse("test:unit: echo 'a: b' # why") == entry("test:unit", "echo 'a: b' # why")
  expect parse(" \tthird try :  \tmake \t") == entry("third try", "make")
  expect parse(" step #1: :") == entry("step #1", ":")
}

test "blank lines and comments are skipped" {
  expect parse(each("", " \t", "#", "# cc: make")) is none
}

test "a comment may be indented by spaces and tabs, and by nothing else" {
  expect parse(each("  # old: make", "\t# a note", " \t #", " #1: :")) is none
  expect parse("\r# old: make") == entry("# old", "make")
}

test "a line needs a name and a command" {
  line = each("make all", "cc:make", "cc:\tmake", "cc:", "cc: ", "cc:  \t", ": make", "  : make")
  expect parse(line) fails InvalidEntry { .. }
}

test "a name has to fit in a frame, and a command in an argument" {
  longest = "n".repeat(65_000)
  expect parse("{longest}: make") == entry(longest, "make")
  expect parse("{longest}n: make") fails InvalidEntry { .. }
  expect parse([0xff, ':', ' ', 'a']) fails InvalidEntry { .. }
  expect parse(['a', ':', ' ', 0xff]) == entry("a", [0xff])
  expect parse(['a', ':', ' ', 'b', 0]) fails InvalidEntry { .. }
}
