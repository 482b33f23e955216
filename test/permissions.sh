#!/bin/sh
# Files and folders that can't be read, on a real disk. The simulated inotify ignores modes, and the
# real one doesn't.
set -eu

# Root ignores modes too, so it runs this again without the two capabilities that let it.
touch probe; chmod 0 probe
if cat probe 2> /dev/null; then
  rm probe
  drop="setpriv --inh-caps=-all --bounding-set=-dac_override,-dac_read_search"
  if [ $# = 0 ] && $drop true; then exec $drop sh "$0" again; fi
  echo "modes aren't enforced here" > "$SKIP_FILE"
  exit 0
fi

here=$(pwd -P)
mkdir -p home c/lost+found c/shut c/passage/pottery
echo "{\"folders\": [\"$here/c\"]}" > home/folders.json
export CATALOG_HOME=home
watcher=
trap '[ -z "$watcher" ] || kill -KILL $watcher; chmod -R u+rwx c' EXIT

# expect_line REFERENCE STATE PATH
expect_line() {
  "$PROGRAM" list > listed 2> /dev/null
  grep -qxF "$(printf '%s\t%s\t%s' "$1" "$2" "$here/$3")" listed || {
    echo "$1 should be $2 at $3"; cat listed; exit 1
  }
}

for path in c/private c/moved c/shut/report c/passage/pottery/vase; do
  echo "all about $path" > $path
  "$PROGRAM" link "${path##*/}" $path > /dev/null
done

echo "an urn" > c/passage/pottery/urn
chmod 0 c/lost+found c/private c/shut
chmod 311 c/passage  # It can be passed through, but not listed or watched.
mv c/moved c/renamed
expect_line moved found c/renamed
expect_line private unreadable c/private
expect_line report unreadable c/shut/report

"$PROGRAM" watch > watch.out 2> watch.err &
watcher=$!
until grep -qs watching watch.err; do kill -0 $watcher; sleep 0.05; done
expect_line vase found c/passage/pottery/vase

# The watcher can't see the urn take the vase's name, so it mustn't vouch for the save.
(cd c/passage/pottery; mv vase amphora; mv urn vase)
chmod 755 c/passage c/private c/shut
sleep 1
sed -i s/an/the/ c/passage/pottery/vase
sleep 2
expect_line vase "in doubt" c/passage/pottery/vase
expect_line private found c/private

sed -i s/all/more/ c/shut/report
expect_line report found c/shut/report

# expect_outcomes FOLDER OUTCOMES [FLAG]
expect_outcomes() {
  code=0
  "$PROGRAM" relocate $1/old $1/new ${3-} > outcomes 2> /dev/null || code=$?
  [ $code = 3 ] && [ "$(cut -f 2 outcomes | paste -sd ,)" = "$2" ] || {
    echo "$1 should give $2, and exit with 3"; cat outcomes; exit 1
  }
}

# A later version that can't be read isn't left behind.
for top in c/watched c/unwatched; do
  mkdir -p $top/old/d
  for name in a.txt d/b.txt c.txt; do
    echo "all about $top/$name" > $top/old/$name
    "$PROGRAM" link $top/$name $top/old/$name > /dev/null
  done

  cp -r $top/old $top/new
  sleep 2
  echo more >> $top/old/a.txt; chmod 0 $top/old/a.txt $top/old/d
  sleep 2
  expect_outcomes $top "unreadable,unreadable,would link" --dry-run
  expect_outcomes $top unreadable,unreadable,linked
  chmod 644 $top/old/a.txt; chmod 755 $top/old/d
  expect_outcomes $top differs,linked
  [ -z "$watcher" ] || { kill $watcher; wait $watcher; watcher=; }
done
