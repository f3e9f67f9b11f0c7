fn adds_nothing(variant: Str) -> Bool {
  kept = Kept {
    working: Frozen.of(Document("a.txt", "The rain fell.\n\nShe left, at last.\n")),
    originals: [Frozen.of(Document("a original.txt", "The rain fel.\n\nShe left at last.\n"))],
  }

  Document("a copy.txt", variant).adds_nothing_to(kept)
}

test "a variant adds nothing if each paragraph is in the working chapter or the original" {
  expect adds_nothing(
    each(
      "",
      "\u{feff}The rain\r\nfell.\r\n\r\nShe left,\r\nat last.",
      "The rain fel.\n\nShe left at last.\n",
      "She left at last.\n\nThe rain fell.",
      "The rain fell.",
    )
  )
}

test "one paragraph of its own is enough, however small the edit" {
  expect not adds_nothing(
    each(
      "The rain fell.\n\nShe left, at last.\n\nThe end.",
      "The rain fell!\n\nShe left, at last.",
      "The rainfell.\n\nShe left, at last.",
      "The rain fell. She left, at last.",
      "The rain fell.\n\nShe left",
    )
  )
}
