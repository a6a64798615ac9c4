#!/bin/sh
# Another user's writer died before registering its invoice, and the kernel won't let us link it.
set -eu

# Root stands in for an ordinary user, by giving up its power over other people's files.
as_ordinary() { setpriv --bounding-set -fowner,-dac_override "$@"; }

for order in a b; do
  echo "{\"series\":\"FT\",\"date\":\"2025-01-31\",\"order\":\"$order\"}" > $order.json
done

mkdir -p books/FT
"$PROGRAM" init books
install -m 444 a.json books/FT/000001.json
if ! chown 12345 books/FT/000001.json || ! as_ordinary true || as_ordinary ln books/FT/* probe; then
  echo "this needs root, setpriv and fs.protected_hardlinks" > "$SKIP_FILE"
  exit 0
fi

[ "$(as_ordinary "$PROGRAM" issue books b.json)" = 2 ]
[ "$(as_ordinary "$PROGRAM" issue books a.json)" = 1 ]
cmp a.json books/.register/FT/000001_*
[ -z "$(ls books/.pending)" ]

rm -f books/FT/000001.json
as_ordinary "$PROGRAM" audit books | grep "order a of 2025-01-31 is kept as"
