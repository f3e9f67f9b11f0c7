#!/bin/sh
# Runs the built program, $PROGRAM, on a real disk: open files, links, modes, times and odd names.
set -eu

# Sweeps the folder book, saves the report in out, and checks the exit code. Any options follow that.
sweep() {
  wanted=$1 code=0
  shift
  "$PROGRAM" book "$@" > out || code=$?
  [ "$code" = "$wanted" ] || { echo "expected exit code $wanted, but got $code: $(cat out)"; exit 1; }
}

said() { grep -qF -- "$1" out || { echo "expected '$1', but got: $(cat out)"; exit 1; }; }

new_book() {
  rm -rf book
  mkdir book
  printf 'The rain fell on the well-known harbour all night.  Nobody slept.\n' > book/one.txt
}

# A later timestamp doesn't make a working chapter, and a moved file keeps its time.
new_book
fold -s -w 20 book/one.txt > 'book/one copy.txt'
sed 's/night\./night!/' book/one.txt > 'book/one final.txt'
touch -d 2001-01-01 book/one.txt
touch -d 2037-01-01 'book/one copy.txt' 'book/one final.txt'
chmod 600 'book/one final.txt'
sweep 0
said '1 swept, 1 gathered'
test -f book/one.txt
test "$(date -r book/swept/*/'one copy.txt' +%Y)" = 2037
grep -qF 'night[-.-]{+!+}' book/review/*/one/NOTE.txt
test "$(stat -c %a book/review/*/one/NOTE.txt)" = 600

# Nor does one settle a tie.
new_book
mv book/one.txt 'book/one final.txt'
cp 'book/one final.txt' 'book/one copy.txt'
touch -d 2001-01-01 'book/one copy.txt'
sweep 1
said '0 swept, 0 gathered for review, 2 left alone'

# Nothing moves while the variant, the working chapter or an original is open for writing.
for name in 'one copy.txt' one.txt 'one original.txt' one.orig.txt; do
  new_book
  cp book/one.txt 'book/one original.txt'
  cp book/one.txt book/one.orig.txt
  cp book/one.txt 'book/one copy.txt'
  exec 3>> "book/$name"
  sweep 1
  said "left one copy.txt: another program is writing $name"
  exec 3>&-
  sweep 0
  said '1 swept'
done

# Emacs's marker is a link to nothing.
new_book
cp book/one.txt 'book/one copy.txt'
ln -s ann@desk.1234 'book/.#one copy.txt'
sweep 1
said "left one copy.txt: it's open in an editor"

# A note is as private as the working chapter or the original, and else as open as they are.
umask 022
new_review() {
  new_book
  cp book/one.txt 'book/one original.txt'
  sed 's/rain/snow/' book/one.txt > 'book/one copy.txt'
}

for name in one.txt 'one original.txt'; do
  for mode in 600 640 644; do
    new_review
    chmod "$mode" "book/$name"
    sweep 0
    test "$(stat -c %a book/review/*/one/NOTE.txt)" = "$mode"
  done
done

# A file that's shared with one user by an access control list looks readable by its whole group.
share_with_one_user() {
  python3 - "$1" <<'END'
import errno, os, struct, sys
entries = [(0x01, 6, -1), (0x02, 4, os.getuid()), (0x04, 0, -1), (0x10, 4, -1), (0x20, 0, -1)]
acl = struct.pack("<I", 2) + b"".join(struct.pack("<HHi", *entry) for entry in entries)
try:
    os.setxattr(sys.argv[1], "system.posix_acl_access", acl)
except OSError as error:
    if error.errno != errno.ENOTSUP:
        raise
    print("This disk has no access control lists, so a private file stands in for one.")
    os.chmod(sys.argv[1], 0o600)
END
}

new_review
share_with_one_user book/one.txt
sweep 0
test "$(stat -c %a book/review/*/one/NOTE.txt)" = 600

# Links aren't followed or broken, and a pipe isn't opened.
new_book
cp book/one.txt 'book/one final.txt'
ln -s 'one final.txt' book/current
ln -s one.txt 'book/one copy.txt'
mkfifo 'book/one (2).txt'
sweep 1
said 'left one final.txt: a symbolic link points to it'
said "left one copy.txt: it's a symbolic link"
said "left one (2).txt: it isn't a regular file"

# A link in the holding folder's place can't lead files away.
new_book
mkdir elsewhere
ln -s ../elsewhere book/swept
cp book/one.txt 'book/one copy.txt'
sweep 1
test -f 'book/one copy.txt'
test -z "$(ls elsewhere)"

# Names that aren't UTF-8, hold control characters or are as long as can be.
new_book
odd=$(printf 'one (\377\033\n conflicted copy).txt')
long=$(printf '%0246d copy.txt' 0)
cp book/one.txt "book/$odd"
sed 's/rain/snow/' book/one.txt > "book/$long"
sweep 0
test -f book/swept/*/"$odd"
test -f book/review/*/one/"$long"
test "$(wc -l < out)" = 4

# The folder has the local date, and these zones are never on the same day.
new_book
for zone in EAST-14 WEST+12; do
  cp book/one.txt 'book/one copy.txt'
  TZ=$zone "$PROGRAM" book > out
done
test "$(ls book/swept | grep -c '^....-..-..$')" = 2

# A take keeps the chapter's permissions, and puts the very file that it was in earlier/.
permissions() {
  python3 -c 'import os, sys
path = sys.argv[1]
print(os.stat(path).st_mode, [os.getxattr(path, name) for name in os.listxattr(path)])' "$1"
}

new_review
share_with_one_user book/one.txt
mkdir -p book/earlier/9
inode=$(stat -c %i book/one.txt)
before=$(permissions book/one.txt)
sweep 0 --take 'one copy.txt'
said 'The earlier text is in earlier/10/one.txt.'
cmp book/one.txt 'book/one copy.txt'
test "$(permissions book/one.txt)" = "$before"
test "$(stat -c %i book/earlier/10/one.txt)" = "$inode"
test "$(ls -A book/earlier/10)" = one.txt

# Nothing is taken while one of the files is open for writing.
for name in 'one copy.txt' one.txt 'one original.txt'; do
  new_review
  exec 3>> "book/$name"
  sweep 1 --take 'one copy.txt'
  said "left one copy.txt: another program is writing $name"
  exec 3>&-
  test ! -e book/earlier
done

# A link in the place of earlier/ can't lead the chapter away.
new_review
ln -s ../elsewhere book/earlier
sweep 1 --take 'one copy.txt'
said "its working chapter can't be replaced"
cmp book/one.txt 'book/one original.txt'
test -z "$(ls elsewhere)"

# A gathered variant is swept with its take, as the very file that it was. Its note stays.
new_review
sweep 0
variant=$(cd book && echo review/*/one/'one copy.txt')
inode=$(stat -c %i "book/$variant")
sweep 0 --take "$variant" --and-sweep
said "swept $variant to swept/"
cmp book/one.txt book/swept/*/'one copy.txt'
test "$(stat -c %i book/swept/*/'one copy.txt')" = "$inode"
test "$(ls -A book/review/*/one)" = NOTE.txt
