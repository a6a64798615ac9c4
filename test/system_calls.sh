#!/bin/sh
# Watches the built program's system calls: their order, and a kill just before each one that
# changes the folder.
set -eu

if ! strace -o /dev/null true 2> /dev/null; then
  echo "strace can't run here" > "$SKIP_FILE"
  exit 0
fi

for order in a b c; do
  echo "{\"series\":\"FT\",\"date\":\"2025-01-31\",\"order\":\"$order\"}" > $order.json
done

start_books() {
  rm -rf books
  mkdir books
  "$PROGRAM" init books
  [ "$("$PROGRAM" issue books a.json)" = 1 ]
}

start_books
strace -y -o calls -e trace=fsync,fdatasync,linkat,write "$PROGRAM" issue books b.json > number
sed -n -e 's|^f.*sync(.*/books/\.pending/.*|sync copy|p' \
  -e 's|^f.*sync(.*/books/FT>.*|sync series|p' \
  -e 's|^f.*sync(.*/books/\.register/FT>.*|sync register|p' \
  -e 's|^linkat(.*/\.pending>.*/FT>, "000002.json".*|link invoice|p' \
  -e 's|^linkat(.*/\.register/FT>.*|link record|p' \
  -e 's|^write(1<.*|print|p' calls > steps
diff - steps <<END
sync copy
sync series
link invoice
sync series
link record
sync register
print
END

# A credit note's invoice is on the disk and in the register before its link.
rm -f books/.register/FT/000002_*
echo '{"series":"NC","date":"2025-01-31","order":"b","cancels":"FT/000002.json"}' > refund.json
strace -y -o calls -e trace=fsync,fdatasync,linkat "$PROGRAM" issue books refund.json > number
sed -n -e 's|^f.*sync(.*/books/FT>.*|sync invoice|p' \
  -e 's|^linkat(.*/\.register/FT>.*|link record|p' \
  -e 's|^f.*sync(.*/books/\.register/FT>.*|sync register|p' \
  -e 's|^linkat(.*/\.pending>.*/NC>, "000001.json".*|link credit note|p' calls > steps
printf 'sync invoice\nlink record\nsync register\nlink credit note\n' | diff - steps

# A series is marked before its copies are removed, and its number is on the disk when it's printed.
touch "books/.pending/order_$(printf FT | sha256sum | cut -c -32)_straggler"
strace -y -o calls -e trace=fsync,fdatasync,openat2,unlinkat,write "$PROGRAM" close books FT > number
sed -n -e 's|^openat2(.*O_CREAT.*/books/\(.*closed/.*\)>$|make \1|p' \
  -e 's|^unlinkat(.*_straggler".*= 0$|remove copy|p' \
  -e 's|^f.*sync(.*/books/FT>.*|sync series|p' \
  -e 's|^f.*sync(.*/books/\(.*closed\)>.*|sync \1|p' \
  -e 's|^write(1<.*|print|p' calls | uniq > steps
diff - steps <<END
sync series
make FT/.closed/closing
sync FT/.closed
make .register/FT/closed/closing
sync .register/FT/closed
sync FT/.closed
remove copy
sync series
make FT/.closed/02
sync FT/.closed
make .register/FT/closed/02
sync .register/FT/closed
print
END

# Copies keep it closed, even without the empty folders or the register.
cp -a books archived
cp -r books copied
mkdir unpacked
tar -cf - -C books . | tar -xf - -C unpacked
cp -r books pruned
find pruned -type d -empty -delete
mkdir visible
cp -r books/* visible
"$PROGRAM" init visible
for copy in archived copied unpacked pruned visible; do
  "$PROGRAM" audit $copy | grep -x "FT: closed, and the last number is 2"
  "$PROGRAM" issue $copy c.json 2>&1 | grep -x "invoices: refused: FT is closed"
done

# However the folder is named, it's the one that really holds it that's synced.
mkdir -p years/2027/below
ln -s years/2027 current
top=$(pwd -P)
expect_years_synced() {
  (cd "$from" && strace -y -o "$top/calls" -e trace=fsync "$PROGRAM" "$@")
  grep -qF "<$top/years>" calls || { echo "years isn't synced by $* from $from"; exit 1; }
}

while read -r from name; do
  expect_years_synced init "$name"
  expect_years_synced issue "$name" "$top/a.json"
done <<END
. years/2027
. years/2027/
. years/2027/.
. years/2027/below/..
. current
. current/
years/2027 .
years/2027/below ..
END

# A plain name still works where its real path can't be found out.
strace -o /dev/null -e inject=readlinkat:error=ENOENT "$PROGRAM" issue years/2027 b.json > number
[ "$(cat number)" = 2 ]

for call in openat2 flock pwrite64 fsync linkat unlinkat write; do
  nth=1
  while :; do
    start_books
    code=0
    { strace -o /dev/null -e inject=$call:signal=KILL:when=$nth "$PROGRAM" issue books b.json; } \
      > number 2> /dev/null || code=$?
    [ $code = 0 ] && break
    echo "killed at $call $nth"
    [ $code = 137 ]

    # Another order gets in before the retry.
    "$PROGRAM" audit books
    c=$("$PROGRAM" issue books c.json)
    b=$("$PROGRAM" issue books b.json)
    cmp b.json "books/FT/00000$b.json"
    cmp c.json "books/FT/00000$c.json"
    [ "$(cd books/FT && echo *)" = "000001.json 000002.json 000003.json" ]
    [ -z "$(ls books/.pending)" ]
    nth=$((nth + 1))
  done

  [ $nth -gt 1 ] || { echo "the program never calls $call"; exit 1; }
done
