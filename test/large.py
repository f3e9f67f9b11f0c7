#!/usr/bin/env python3
# Runs the built program on a long book: as many chapters, and as one file edited throughout.
# Then on a shorter one that has no blank lines, and on copies that unwrap a wrapped book.
# It takes every gathered edit of a whole book, too, and sweeps that variant.
import itertools
import os
import pathlib
import random
import subprocess
import textwrap
import time

rng = random.Random(1)
vocabulary = ["".join(rng.choices("etaoinshrdlu", k=rng.randint(2, 8))) for _ in range(20_000)]
# As in real prose, a few words are very common.
weights = list(itertools.accumulate(1 / rank for rank in range(1, len(vocabulary) + 1)))


def paragraphs(count):
    lengths = [rng.randint(3, 120) for _ in range(count)]
    return [" ".join(rng.choices(vocabulary, cum_weights=weights, k=n)) + "." for n in lengths]


def write_chapter(folder, title, original, stray, between="\n\n"):
    working = [text.replace(" ", ", ", 1) if at % 3 == 0 else text for at, text in enumerate(original)]
    files = {
        f"{title} original.txt": original,
        f"{title}.txt": working,
        f"{title} (conflicted copy).txt": original,
        f"{title} copy.txt": [textwrap.fill(text, 60) for text in working],
        stray: [text[:-1] + "!" for text in working],
    }
    folder.mkdir(exist_ok=True)
    for name, texts in files.items():
        (folder / name).write_text(between.join(texts))


def sweep(folder, chapter_count, paragraph_count):
    started = time.monotonic()
    report = subprocess.check_output([os.environ["PROGRAM"], folder], text=True).splitlines()
    print(f"{folder}: {time.monotonic() - started:.1f} s")
    totals = f"{2 * chapter_count} swept, {chapter_count} gathered for review, 0 left alone."
    assert report[-1] == totals, report[-1]
    notes = [note.read_text() for note in folder.glob("review/*/*/NOTE.txt")]
    assert sum(note.count("[-.-]{+!+}") for note in notes) == paragraph_count


def take(folder, paragraph_count):
    [variant] = folder.glob("review/*/book/book final.txt")
    before, edited = (folder / "book.txt").read_bytes(), variant.read_bytes()
    started = time.monotonic()
    command = [os.environ["PROGRAM"], folder, "--take", variant.relative_to(folder), "--and-sweep"]
    report = subprocess.check_output(command, text=True).splitlines()
    print(f"{folder}, taken: {time.monotonic() - started:.1f} s")
    assert report[-1].startswith(f"{paragraph_count} taken, 0 left alone."), report[-1]
    assert (folder / "book.txt").read_bytes() == edited
    [swept] = folder.glob("swept/*/book final.txt")
    assert swept.read_bytes() == edited and not variant.exists()
    assert (folder / "earlier/1/book.txt").read_bytes() == before


# The edited variants' names don't say which chapter they're from.
chapters = pathlib.Path("chapters")
for number in range(100):
    write_chapter(chapters, f"chapter {number}", paragraphs(100), stray=f"final {number}.txt")
sweep(chapters, 100, 10_000)

whole = pathlib.Path("whole")
write_chapter(whole, "book", paragraphs(10_000), stray="book final.txt")
sweep(whole, 1, 10_000)
take(whole, 10_000)

dense = pathlib.Path("dense")
write_chapter(dense, "book", paragraphs(2_000), stray="book final.txt", between="\n")
sweep(dense, 1, 2_000)
take(dense, 2_000)

# A heading's line ends early. With no blank lines, the whole book is kept as one paragraph.
for name, between in [("headed", "\n\n"), ("unmarked", "\n")]:
    folder = pathlib.Path(name)
    folder.mkdir()
    texts = [text.capitalize() for text in paragraphs(10_000)]
    kept = [textwrap.fill(text, 60) + "\nSo it was." for text in texts]
    copied = [text + " So it was." for text in texts]
    for file_name, bodies in [("book.txt", kept), ("book copy.txt", copied)]:
        (folder / file_name).write_text(between.join(f"# {at}\n{body}" for at, body in enumerate(bodies)))
    started = time.monotonic()
    report = subprocess.check_output([os.environ["PROGRAM"], folder], text=True).splitlines()
    print(f"{folder}: {time.monotonic() - started:.1f} s")
    assert report[-1] == "1 swept, 0 gathered for review, 0 left alone.", report
