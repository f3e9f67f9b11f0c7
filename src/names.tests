test "the marks that people, file managers and sync services add" {
  name = parse(
    each(
      "Chapter 3 final.txt",
      "chapter3FINAL2.md",
      "chapter_3_final_final_v2.txt",
      "FINAL chapter-3.txt",
      "chapter 3 copy 2",
      "chapter 3 - Copy (2).txt",
      "chapter 3 (another copy).txt",
      "chapter 3 (1).txt",
      "Copy of Copy (2) of chapter 3.txt",
      "chapter 3 (Ann's conflicted copy 2027-01-05).txt",
      "chapter 3 (Ann (laptop)'s conflicted copy 2027-01-05).txt",
      "chapter 3 conflicted copy from Ann.txt",
      "chapter 3.sync-conflict-20270105-101500-ABCDEF7.txt",
      "chapter 3_conflict-20270105-101500.txt",
      "chapter 3 (SFConflict ann 2027-01-05).txt",
    )
  )
  expect name.title == "chapter 3" and name.is_marked() and not name.is_original
}

test "the author's original" {
  name =
    parse(each("ch 3 original.txt", "ch3.orig.txt", "ch 3 (original)", "ch 3 Author’s original"))
  expect name.title == "ch 3" and name.is_original
}

test "a title isn't mistaken for a mark" {
  name = parse(
    each(
      "chapter 2.txt",
      "The final battle.txt",
      "Original sin.txt",
      "The conflict.txt",
      "Paris (1968).txt",
      "About the author.txt",
      "copyright.txt",
      "Henry V.txt",
    )
  )
  expect not name.is_marked()
}

test "a name may be all marks" {
  name = parse(each("final.txt", "copy", "conflicted copy.txt", "final copy 2.md"))
  expect name.title == "" and name.is_marked()
}

test "a copy's name derives from its source's" {
  expect parse("ch 3 copy.txt").derives_from(parse("Ch3.txt"))
  expect parse("Copy of ch 3 final.txt").derives_from(parse("ch 3 final.txt"))
  expect not parse("ch 3 final.txt").derives_from(parse("ch 3 final.md"))
  expect not parse("ch 3 copy 2.txt").derives_from(parse("ch 3 final.txt"))
  expect not parse("ch 30 copy.txt").derives_from(parse("ch 3.txt"))
}

test "only plain text files are looked at" {
  expect is_manuscript(each("a.txt", "a.b.MD", "final"))
  expect not is_manuscript(each("a.docx", ".a.txt", "#a#", "a~", "a.txt~"))
}

test "no name derives from itself" (file_name: Text) {
  expect not parse(file_name).derives_from(parse(file_name))
}

test "a conflicted copy isn't the original for coming from someone who's called that" {
  name = parse("ch 3 (Original Press's conflicted copy 2027-01-05).txt")
  expect name.title == "ch 3" and name.is_marked() and not name.is_original
}

test "what a sync service puts in parentheses doesn't change what a file is" {
  source = each("ch 3", "ch 3 final", "ch 3 original", "ch 3 (original)")
  owner = each("Ann", "original", "orig-pc", "Author's Original", "final", "copy (2)")
  suffix = each(
    "({owner}'s conflicted copy 2027-01-05)",
    "(conflicted copy {owner} 2027-01-05 101500)",
    "(SFConflict ann@{owner}.example 2027-01-05)",
  )

  copied = parse("{source} {suffix}.txt")
  expect copied.derives_from(parse(source)) and copied.is_original == parse(source).is_original
}

test "a chapter's number may follow a hash or a full stop" {
  expect is_manuscript(each("#1 copy.txt", "Ch. 1 copy"))
}

test "no punctuation in a title hides a chapter, unless it makes a hidden file" {
  mark = Char(u8(each(33..127)))
  title = each("{mark}1 Rain", "Ch{mark} 1", "1{mark} Rain{mark} again")
  if mark == '/' or title.starts_with(".") { return }
  expect is_manuscript("{title}{each("", " copy")}{each("", ".txt")}")
}
