fn parts(text: Str) -> Text {
  split(paragraphs.split(text)[0]).map(token => token.text).join("|")
}

test parts {
  "“Well-known,” said\nTom." => "“|Well|-|known|,|”|said|Tom|."
  "the cafe\u{301}s, _2nd_"  => "the|cafe\u{301}s|,|_|2nd|_"
  "a \u{301}b"               => "a|\u{301}|b"
  "春眠abc。ฝนทั้ง"            => "春|眠|abc|。|ฝ|น|ทั้|ง"
}

test "no letter is left out" (text: Text) {
  for paragraph in paragraphs.split(text) {
    expect split(paragraph).map(token => token.text).join("").bytes == paragraph.letters
  }
}
