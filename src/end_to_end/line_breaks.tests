// When a copy's line breaks and indents count as edits.
import server/scenarios { CommandResult, read_file, run_command, write_file }
import ../main { with_folder }
import ./fixtures {
  Manuscript, Part, Width, expect_dry_run, fell, four_sentences, harbour, rain, text_of, today,
  unseen, unwrapped, unwrapped_text, walked, with_book, wrap,
}

// The kept file that shows how a chapter is laid out, and the working chapter if that's another.
table Guide | file_name: Str     | working: Str {
  plain     | "two.txt"          | "two.txt"
  stand_in  | "two final.txt"    | "two final.txt"
  authors   | "two original.txt" | "two.txt"
}

fn expect_swept(copied: Str, kept: Str, guide: Guide, is_swept: Bool = true) {
  with_folder([(guide.working, "A letter came by the early road.")], () => {
    write_file("book/{guide.file_name}", kept)
    write_file("book/two final copy.txt", copied)
    expect run_command("book").stdout.contains("  swept two final copy.txt") == is_swept
  })
}

// A chapter's section. Its text is the author's if it has "nite".
fn section(number: Int, gap: Str, night: Str) -> Text {
  "# Part {number} of a tale that goes on{gap}By {night} {number}, {harbour} That was {number}."
}

table Indent  | text: Str {
  tab         | "\t"
  two_spaces  | "  "
  four_spaces | "    "
}

// How a file lays out four sentences: whether each after the first starts a paragraph, and whether
// each is wrapped before its last word.
data Typing { indent: Indent, starts: [Bool; 3], wraps: [Bool; 4] }

fn Typing.paragraphs(self, wrap_with: Str) -> List<Text> {
  var found = List<Text>()
  for at, sentence in four_sentences {
    (start, some(last)) = sentence.cut_last(' ') else panic("it has several words")
    text = "{start}{if @wraps[at] { wrap_with } else { " " }}{last}"
    if at == 0 or @starts[at - 1] { found.push(text) } else { found[found.size - 1].add(" {text}") }
  }

  found
}

fn Typing.text(self) -> Text {
  @paragraphs("\n").map(text => "{@indent.text}{text}\n").join("")
}

test "a chapter with no blank lines can be wrapped" with scenarios {
  with_book(() => {
    write_file("book/two.txt", unwrapped)
    write_file("book/two copy.txt", wrap(unwrapped, 72))
    write_file("book/two final.txt", wrap(unwrapped.replace("Stop", "Wait"), 72))
    expect run_command("book").stdout.contains("  swept two copy.txt to swept/{today}/\n")
    expect read_file("book/review/{today}/two/NOTE.txt") is some(text)
      and text.count("\n== ") == 1
      and text.contains(`    “[-Stop-]{+Wait+}!” said Mara`)
  })
}

test "a wrapped copy of any manuscript is swept" (
  parts: Manuscript,
  widths: [Width; 2],
  is_working_wrapped: Bool,
) with scenarios {
  text = unwrapped_text(parts)
  with_book(() => {
    write_file("book/two.txt", if is_working_wrapped { wrap(text, widths[0]) } else { text })
    if is_working_wrapped { write_file("book/two original.txt", text) }
    write_file("book/two copy.txt", wrap(text, widths[1]))
    write_file("book/two (2).txt", text)
    expect run_command("book").stdout.ends_with("3 swept, 1 gathered for review, 0 left alone.\n")
  })
}

test "a variant that starts a new paragraph after broken-off speech isn't swept" with scenarios {
  with_book(() => {
    write_file("book/two.txt", unwrapped + " “But I--” She left.")
    write_file("book/two copy.txt", unwrapped + " “But I--”\nShe left.")
    expect run_command("book").stdout.contains("  gathered two copy.txt")
  })
}

test "a new paragraph in a wrapped copy is an edit, if its first word had room on the line above" (
  width: Width,
) with scenarios {
  text = unwrapped_text(List.filled(2, Part { sentences: 9, has_blank_line: false }))
  before = text.cut_text(" Then lamp {each(1..9)} of quay 1").0
  above = wrap(before, width)
  split = above + "\n" + wrap(text[before.size + 1..], width)
  widest = split.lines().map(line => line.size).max() else 0

  // Some put two spaces after a sentence.
  if "{above.lines().last() else ""}  Then".size > widest { return }
  with_book(() => {
    write_file("book/two.txt", text)
    write_file("book/two copy.txt", split)
    expect run_command("book").stdout.contains("  gathered two copy.txt")
  })
}

test "joining paragraphs is an edit, though the original has only a line break there"
    with scenarios {
  with_book(() => {
    gap = each("\n\n", "\n\t")
    set_off = unwrapped.lines().map(line => wrap(line, 72)).join(gap)
    write_file("book/two original.txt", unwrapped)
    write_file("book/two.txt", set_off)
    write_file("book/two copy.txt", set_off.replace("{gap}By", "\nBy"))
    expect run_command("book").stdout.contains("  gathered two copy.txt")
  })
}

test "a variant's own paragraph break isn't read into the working chapter" with scenarios {
  with_book(() => {
    joined = unwrapped.replace("\nBy", " By")
    write_file("book/two.txt", wrap(joined, 72).replace("\n“Stop", "\n\n“Stop"))
    write_file("book/two copy.txt", unwrapped)
    expect run_command("book").stdout.contains("  gathered two copy.txt")
  })
}

test "an original that marks no paragraphs doesn't run an edited copy's together" with scenarios {
  with_book(() => {
    indented = unwrapped.lines().map(line => wrap(line, 72)).join("\n\t")
    write_file("book/two original.txt", wrap(unwrapped, 72))
    write_file("book/two.txt", indented)
    write_file("book/two copy.txt", indented.replace("paid", "fed"))
    expect run_command("book").exit_code == 0
    expect read_file("book/review/{today}/two/NOTE.txt") is some(text)
      and text.contains(": edited\n    By morning the crew had been [-paid-]\{+fed+}")
  })
}

test "unwrapping the paragraph under a heading isn't an edit" with scenarios {
  copied = "# Chapter One\n{harbour.replace("\n", " ")}\n\nShe went home.\n"
  held: List<(Str, Str)> = [
    ("one.md", "# Chapter One\n{harbour}\n\nShe went home.\n"),
    ("one copy.md", copied),
    ("one final.md", copied.replace("missing,", "missing")),
  ]

  expect_dry_run(held, CommandResult {
    stdout: """
      one.md (no original found)
        would sweep one copy.md
        would gather one final.md (1 paragraph of its own)
      Dry run: 1 to sweep, 1 to gather, 0 left alone.

      """,
  })
}

test "wrapping the paragraph under a heading isn't an edit, whichever kept file has it unwrapped" (
  width: Width,
) with scenarios {
  text = "# Two\n{unwrapped}"
  expect_swept(wrap(text, width), text, each(Guide.all))
}

test "the note marks only the edit in a paragraph that's unwrapped under a heading" with scenarios {
  with_book(() => {
    write_file("book/two.txt", "# Two\n{harbour}")
    (word, other) = each(("Two", "Too"), ("late", "dark"), ("missing", "gone"))
    write_file("book/two copy.txt", "# Two\n{harbour.replace("\n", " ")}".replace(word, other))
    expect run_command("book").exit_code == 0
    text = read_file("book/review/{today}/two/NOTE.txt") else panic("there's no note")
    expect text.count("two copy.txt, line") == 1 and text.contains("[-{word}-]\{+{other}+}")
  })
}

test "a copy may follow either kept file in each section, however they set off the headings"
    with scenarios {
  with_folder([], () => {
    for (name, night) in [("two.txt", "night"), ("two original.txt", "nite")] {
      sections = [1, 2].map(number => section(number, each("\n", "\n\n"), night))
      write_file("book/{name}", sections.join("\n\n"))
    }

    copied = [1, 2].map(number => section(number, "|", each("night", "nite")).replace("\n", " "))
    write_file("book/two copy.txt", copied.join("\n\n").replace("|", "\n"))
    expect run_command("book").stdout.contains("  swept two copy.txt")
  })
}

test "an unwrapped copy that really splits a paragraph is gathered" with scenarios {
  (tide, home) = ("The tide went out, and the boats lay down in the mud.", "She went home.")
  held: List<(Str, Str)> = [
    ("one.txt", "{harbour}\nNobody came. {tide}\n\n{home}\n"),
    ("one copy.txt", "{harbour.replace("\n", " ")} Nobody came.\n{tide}\n\n{home}\n"),
  ]

  expect_dry_run(held, CommandResult {
    stdout: """
      one.txt (no original found)
        would gather one copy.txt (2 paragraphs of its own)
      Dry run: 0 to sweep, 1 to gather, 0 left alone.

      """,
  })
}

test "an unwrapped copy is swept just if a kept line ends early at each of its breaks" (
  parts: Manuscript,
  width: Width,
  guide: Guide,
) with scenarios {
  text = "# Two\n" + unwrapped_text(parts)
  has_split = text.split_text("\n\n").any(block => {
    lines = block.lines()
    longest = wrap(block, width).lines().map(line => line.size).max() else 0
    lines.any(line => line.size > 200) and lines[..lines.size - 1].any(line => {
      "{wrap(line, width).lines().last() else ""} Then".size > longest
    })
  })

  expect_swept(text, wrap(text, width), guide, is_swept: not has_split)
}

test "a line ends early if the next word would just have fit" with scenarios {
  // The longest line has 71 characters, so one of 66 has room for " Then".
  (length, start) = (each(66, 67), each("O", "Ö"))
  above = "{start}{"h".repeat(length - 2)}!"
  kept = "{above}{each("", "  ")}\nThen she left.\n{harbour}".replace("\n", each("\n", "\r\n"))
  copied = "{above}\nThen she left. {harbour.replace("\n", " ")}"
  expect_swept(copied, kept, :plain, is_swept: length == 66)
}

test "a line that ends early doesn't excuse a blank line, or a break at other words like its own"
    with scenarios {
  (whole, told) = (harbour.replace("\n", " "), "So they told it, again and again, for years.")
  kept = "{told}\n{harbour}\n\n{wrap("Once. {told} {whole}", 72)}"
  (first, second, is_swept) = each(("\n", " ", true), ("\n\n", " ", false), ("\n", "\n", false))
  expect_swept("{told}{first}{whole}\n\nOnce. {told}{second}{whole}", kept, :plain, is_swept)
}

test "joining short indented paragraphs is an edit, and wrapping one isn't" with scenarios {
  expect_dry_run(
    [
      ("one.txt", "\t{fell}\n\t{walked}\n\t{unseen}\n"),
      ("one copy.txt", "\t{fell}\n\tMara walked\nto the quay.\n\t{unseen}\n"),
      ("one final.txt", "\t{fell} {walked}\n\t{unseen}\n"),
    ],
    CommandResult {
      stdout: """
        one.txt (no original found)
          would sweep one copy.txt
          would gather one final.txt (1 paragraph of its own)
        Dry run: 1 to sweep, 1 to gather, 0 left alone.

        """,
    },
  )
}

test "a copy of indented paragraphs is swept just if it starts them where its chapter does" (
  chapter: Typing,
  drawn: Typing,
  only_wraps: Bool,
  has_heading: Bool,
) with scenarios {
  copied = Typing { ..drawn, starts: if only_wraps { chapter.starts } else { drawn.starts } }
  heading = if has_heading { "One\n\n" } else { "" }
  own = copied.paragraphs(" ").count(text => not chapter.paragraphs(" ").has(text))
  held: List<(Str, Str)> = [
    ("one.txt", heading + chapter.text()),
    ("one copy.txt", heading + copied.text()),
  ]

  with_folder(held, () => {
    expect run_command("book --dry-run").stdout.lines()[1]
      == if own == 0 {
        "  would sweep one copy.txt"
      } else {
        "  would gather one copy.txt ({own.with_noun("paragraph", "paragraphs")} of its own)"
      }
  })
}

test "short paragraphs may lose all their indents, but one that loses its own is joined"
    with scenarios {
  (copied, line) = each(
    ("{fell}\n{walked}\n", "  would sweep one copy.txt"),
    (text_of([fell, walked]), "  would sweep one copy.txt"),
    ("\t{fell}\n{walked}\n", "  would gather one copy.txt (1 paragraph of its own)"),
  )
  with_folder([("one.txt", "\t{fell}\n\t{walked}\n"), ("one copy.txt", copied)], () => {
    expect run_command("book --dry-run").stdout.lines()[1] == line
  })
}

test "a split is swept where the copy's layout can't show it" with scenarios {
  (lit, counted) = ("The lamps along the quay had been lit.", "She counted them, and went home.")
  split = "{lit}\n{counted}"
  (copied, kept) = each(
    (wrap("{split}\n{unwrapped}", lit.size), "{lit} {counted}\n{unwrapped}"),
    ("{split}\n{harbour}", wrap("{lit} {counted}", 50) + "\n{harbour}"),
  )

  expect_swept(copied, kept, :plain)
}

test "a break after a slash or inside Thai, or a rewrapped quotation, is gathered" with scenarios {
  (kept, copied) = each(
    ("It was rain and/or snow.", "It was rain and/\nor snow."),
    ("ฝนตกทั้งคืน", "ฝนตก\nทั้งคืน"),
    ("“She said ‘Go.’”", "“She said ‘Go.’\n”"),
    ("> It was rain or snow.", "> It was rain\n> or snow."),
  )

  expect_dry_run(
    [("one.md", "{rain}\n{kept}"), ("one copy.md", "{rain}\n{copied}")],
    CommandResult {
      stdout: """
        one.md (no original found)
          would gather one copy.md (1 paragraph of its own)
        Dry run: 0 to sweep, 1 to gather, 0 left alone.

        """,
    },
  )
}
