#!/bin/sh
# Runs the built program, $PROGRAM, on a real disk. It starts in an empty folder.
set -eu

here=$(pwd -P)
mkdir -p home c/pottery
echo "{\"folders\": [\"$here/c\"]}" > home/folders.json
export CATALOG_HOME=home

# link REFERENCE PATH: makes a file and links it.
link() {
  echo "all about $1" > "c/$2"
  "$PROGRAM" link "$1" "c/$2" > /dev/null
}

# expect_at REFERENCE PATH
expect_at() {
  found=$("$PROGRAM" where "$1")
  [ "$found" = "$here/c/$2" ] || { echo "$1 should be at $2, and is at $found"; exit 1; }
}

odd=$(printf 'pottery/caf\351 \n.jpg')
link odd "$odd"
expect_at odd "$odd"
