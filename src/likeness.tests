const chapter = """
  The rain fell on the harbour all night, and the boats stayed in.

  “Yes.”

  Mara counted the lamps along the quay until she lost her place.

  “Yes.”

  春眠不觉晓，处处闻啼鸟。
  """

fn find(paragraph: Str, near: Int = 0) -> Size? {
  Index(paragraphs.split(paragraph)).counterpart(0, Index(paragraphs.split(chapter)), near)
}

test "an edited paragraph is traced to its source" {
  expect find("THE RAIN FELL on the harbor all night; the boats stayed in.") == 0
  expect find("Mara counted the lamps") == 2
  expect find("春眠不知晓，处处闻啼鸟") == 4
}

test "a new paragraph has no source, though it shares a phrase" {
  expect find("Nobody on the harbour wall had seen the ferry leave.") is none
  expect find("* * *") is none
}

test "a repeated paragraph is traced to the nearest" {
  expect find("“Yes!”", near: 0) == 1
  expect find("“Yes!”", near: 4) == 3
}

test "every paragraph is its own counterpart" (text: Text) {
  found = paragraphs.split(text)
  index = Index(found)
  for at in 0..found.size { expect index.counterpart(at, index, at) == at }
}
