fn texts(text: Str) -> List<Text> { split(text).map(paragraph => paragraph.text()) }

fn reads_the_same(one: Str, other: Str) -> Bool {
  (ours, theirs) = (split(one), split(other))
  if ours.size != theirs.size { return false }
  for at, paragraph in ours {
    if not paragraph.reads_as(theirs[at]) { return false }
  }

  true
}

test "blank lines part paragraphs, whatever ends a line" {
  text = "\n  One\ntwo. \n \t\n\nThree\t four.".replace("\n", each("\n", "\r\n", "\r"))
  expect texts(text) == ["One two.", "Three four."]
  expect split(text).map(paragraph => paragraph.line) == [2, 6]
  expect texts(each("", " \n\n")).is_empty()
}

test "an indent after a sentence starts a paragraph" {
  expect texts("It was\nlate.\n\t“Go.”\n\tShe went\nout.")
    == ["It was late.", "“Go.”", "She went out."]
  expect texts("  It was late.\n  She went out.") == ["It was late.", "She went out."]
  expect texts("It ended. \n It began.") == ["It ended. It began."]
  expect texts("- An item that\n  hangs.") == ["- An item that hangs."]
}

test "text that isn't wrapped has a paragraph on each line" {
  long = "on and ".repeat(30) + "on."
  expect texts("{long}\n“Stop!”\nHe did.") == [long, "“Stop!”", "He did."]
  expect texts("It went\n{long}") == ["It went {long}"]
}

test "a line is too long to be wrapped from 201 characters, and only in its own block" {
  (wrapped, unwrapped) = ("é".repeat(199) + ".", "é".repeat(200) + ".")
  expect texts("{wrapped}\nStop.") == ["{wrapped} Stop."]
  expect texts("{unwrapped}\nStop.") == [unwrapped, "Stop."]
  expect texts("{unwrapped}\n\nStop.\nHe did.") == [unwrapped, "Stop. He did."]
}

test "a sentence may end inside quotes or brackets" {
  closer = each("", " ", `"`, "'", "”", "’", "»", ")", "]", "*", "_", "」", "’ ”")
  expect texts(
    "Go{each(".", "!", "?", ":", "…", "—", "。", "！", "？")}{closer}\n  {each("Now", "now")}"
  ).size == 2
  expect texts("Go{each("", ",", ";", ".5")}{closer}\n  now").size == 1
}

test "a line may break at a dash, or between Chinese characters" {
  expect reads_the_same("a well-\nknown man", "a well-known man")
  expect reads_the_same("1914–\n18", "1914–18") and reads_the_same("co‐\nop", "co‐op")
  expect reads_the_same("pre-\nand post-war", "pre- and post-war")
  expect reads_the_same(each("then—\nnow", "then\n—now"), "then—now")
  expect reads_the_same("春眠不\n觉晓", "春眠不觉晓")
  expect texts("then –\nnow") == ["then – now"]
}

test "punctuation, case, word breaks and paragraph breaks are edits" {
  edited = each(
    "Well any one's well-known.",
    "Well; any one's well-known.",
    "Well, any one’s well-known.",
    "well, any one's well-known.",
    "Well, anyone's well-known.",
    "Well , any one's well-known.",
    "Well, any one's well- known.",
    "Well, any one's well\nknown.",
    "Well, any\u{a0}one's well-known.",
    "Well,\n\nany one's well-known.",
  )
  expect not reads_the_same(edited, "Well, any one's well-known.")
  expect not reads_the_same("any\none", "anyone")
  expect not reads_the_same(each("a part", "a\tpart", "a \r\n part"), "apart")
}

table Word | text: Str {
  plain    | "rain"
  stop     | "fell."
  hanging  | "pre-"
  dash     | "—"
  leading  | "—and"
  chinese  | "雨"
}

table Space | text: Str {
  one       | " "
  two       | "  "
  line      | "\n"
  windows   | " \r\n"
}

test "no wrapping of the same words is an edit" (words: List<(Word, Space, Space)>) {
  // Thirty words are too few for a line that counts as a paragraph by its length.
  few = words.first_items(30)
  one = few.map(((word, space, _)) => "{word.text}{space.text}").join("")
  other = few.map(((word, _, space)) => "{word.text}{space.text}").join("")
  expect reads_the_same(one, other)
}

test "any text can be split, and reads as itself" (text: Text) {
  expect reads_the_same(text, text)
  expect texts(text).all(paragraph => not paragraph.trim().is_empty())
}

test "a typed dash may start a line, and a list item may hang" {
  expect reads_the_same("then\n--now", "then--now")
  expect reads_the_same("- It rained.\n  We left.", "- It rained. We left.")
}

test "a line may break on either side of an em dash, however it's typed" {
  dash = each("—", "--", "---", "——")
  (before, after) = (each("then", "then,”"), each("now", "“Now"))
  broken = each("{before}\n{dash}{after}", "{before}{dash}\n{after}")
  expect reads_the_same(broken, "{before}{dash}{after}")
}

test "no wrapping of a list's items is an edit" {
  bullet = each("- ", "* ", "+ ", "1. ", "12) ", "-   ")
  hang = "\n" + " ".repeat(bullet.size)
  gaps = [each(" ", hang), each(" ", hang), each(" ", hang)]
  item = "{bullet}Rain.{gaps[0]}We{gaps[1]}told{gaps[2]}Mara."
  whole = "{bullet}Rain. We told Mara."
  between = each("\n", "\n\n")
  expect reads_the_same("{item}{between}{item}", "{whole}{between}{whole}")
}

test "an indent that doesn't hang under a bullet still starts a paragraph" {
  expect texts("- Rain.\n{each("\tWe", "    We", "  - We")} left.").size == 2
  expect texts("- Rain.\nIt fell.\n  We left.").size == 2
}

test "a paragraph that's set off is split from the one before, however that ends" (ending: Char) {
  (text, gap) = each(("On " + "and on ".repeat(30), "\n"), ("On ", "\n\t"), ("On ", "\n  "))
  next = each("She left.", "“Go.”", "1914 came.", "* * *", "वह गया।")
  expect texts("{text}{"{ending}".trim()}{gap}{next}").last() == next
}

test "one long line in wrapped text doesn't start a paragraph at each name" {
  long = "and on ".repeat(30)
  expect texts("It went\n{long}\nuntil at last\nMara came\nhome.").size == 1
}

test "an indented quotation that's wrapped in mid-sentence is one paragraph" {
  quotation = each(
    "We waited all night\nfor her.",
    "We waited all night for\nMara.",
    "The boat that\nTom sold was never seen again.",
    "We waited\nall night.\nShe never\ncame.",
    "春眠不觉晓，\n处处闻啼鸟。",
  )
  indent = each("\t", "    ")
  expect texts(indent + quotation.replace("\n", "\n{indent}")).size == 1
}

test "among unindented text, a wrapped quotation may also break after a sentence" {
  expect texts("He read it.\n\n  We waited all night for\n  her.\n  She never came.").size == 2
}

test "an indented heading, broken-off speech or one wrapped line doesn't run the others together" {
  middle = each("Chapter Two", "* * *", "“But I thought that you--”", "Mara walked\n\tto the quay.")
  expect texts("\tThe rain fell all night.\n\t{middle}\n\tNobody came.").size == 3
}
