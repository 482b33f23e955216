#!/bin/sh
# Runs the built program, $PROGRAM, with a real disk, real inotify and the tools that staff use. It
# starts in an empty folder.
set -eu

here=$(pwd -P)
mkdir -p home c/pottery c/versions d flood
echo "{\"folders\": [\"$here/c\", \"$here/d\", \"$here/flood\"]}" > home/folders.json
export CATALOG_HOME=home

die() { echo "$*"; "$PROGRAM" review; exit 1; }

# link REFERENCE PATH: makes a file and links it.
link() {
  echo "all about $1" > "$2"
  "$PROGRAM" link "$1" "$2" > /dev/null
}

# expect_at REFERENCE PATH
expect_at() {
  found=$("$PROGRAM" where "$1") || die "$1 should be at $2"
  [ "$found" = "$here/$2" ] || die "$1 should be at $2, and is at $found"
}

# expect_unplaced REFERENCE PATTERN
expect_unplaced() {
  code=0
  "$PROGRAM" where "$1" > out 2> err || code=$?
  [ $code = 3 ] && [ ! -s out ] && grep -qE "$2" err || die "$1 should be $2: $(cat out err)"
}

start_watcher() {
  rm -f watch.err
  "$PROGRAM" watch > watch.out 2> watch.err &
  watcher=$!
  trap 'kill -KILL $watcher 2> /dev/null || true' EXIT
  until grep -qs watching watch.err; do kill -0 $watcher; sleep 0.05; done
  "$PROGRAM" scan > /dev/null 2>&1 || [ $? = 3 ]
}

# With no watcher.
odd=$(printf 'caf\351 \n.jpg')
link odd "c/pottery/$odd"
link emacs c/pottery/emacs.txt
link reused c/reused.txt
link recreated c/recreated.txt
link twice c/twice.jpg
mv c/pottery c/ceramics
mv c/ceramics/emacs.txt c/ceramics/emacs.txt~; echo "edited in emacs" > c/ceramics/emacs.txt
rm c/reused.txt; echo "takes the free inode" > c/stranger.txt
rm c/recreated.txt; echo "takes the inode and the name" > c/recreated.txt
cp -p c/twice.jpg d; mv c/twice.jpg .; cp -p twice.jpg c/versions
mkfifo c/pipe; ln -s / c/everything
expect_at odd "c/ceramics/$odd"
expect_at emacs c/ceramics/emacs.txt
expect_unplaced reused 'missing|in doubt'
expect_unplaced recreated 'in doubt'
expect_unplaced twice 'in doubt'
"$PROGRAM" choose twice d/twice.jpg > /dev/null
expect_at twice d/twice.jpg

# She confirms a file that has been overwritten, and isn't then asked about it.
link confirmed c/confirmed.jpg
cp d/twice.jpg c/confirmed.jpg
"$PROGRAM" link --replace confirmed c/confirmed.jpg > /dev/null
expect_at confirmed c/confirmed.jpg

# With a watcher.
start_watcher
for name in sed vim word filed hardlink outside overwritten clobbered postdated; do
  link $name c/$name.txt
done
link carried c/ceramics/carried.txt
sleep 0.1; echo "from a camera whose clock is wrong" > photo; touch -d '+10 years' photo
sed -i s/all/more/ c/sed.txt
mv c/vim.txt c/vim.txt~; echo "edited in vim" > c/vim.txt; rm c/vim.txt~
echo "edited in Word" > c/~WRD1.tmp; mv c/word.txt c/word1.txt; mv c/~WRD1.tmp c/word.txt
echo "another report" > c/~WRD2.tmp; mv c/filed.txt c/versions/1.txt; mv c/~WRD2.tmp c/filed.txt
ln c/hardlink.txt c/versions/2.txt; sed -i s/all/more/ c/hardlink.txt
echo "written elsewhere" > draft; mv draft c/outside.txt
mv c/stranger.txt c/overwritten.txt
cp d/twice.jpg c/clobbered.txt
mv c/ceramics d/ceramics; sed -i s/all/more/ d/ceramics/carried.txt
for name in sed vim word hardlink outside; do expect_at $name c/$name.txt; done
expect_at carried d/ceramics/carried.txt
expect_unplaced filed 'in doubt'
expect_unplaced overwritten 'in doubt'
expect_unplaced clobbered 'in doubt'
sleep 2.1; mv photo c/postdated.txt
expect_unplaced postdated 'in doubt'

# The queue overflows while the watcher is suspended, and the rename's events are lost.
kill -STOP $watcher
(cd flood && seq "$(cat /proc/sys/fs/inotify/max_queued_events)" | xargs touch)
mv c/sed.txt d/renamed.txt
kill -CONT $watcher
for _ in $(seq 300); do grep -q renamed.txt watch.out && break; sleep 0.1; done
grep -q 'were missed' watch.err
grep -q renamed.txt watch.out

# The watcher is killed just after a link is confirmed.
link last c/last.txt
kill -KILL $watcher
wait $watcher 2> /dev/null || true
mv c/last.txt d/last.txt
expect_at last d/last.txt

start_watcher
kill -TERM $watcher
wait $watcher
