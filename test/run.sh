#!/bin/sh
# Tests the output and exit codes of the built program, $PROGRAM. It runs in an empty folder.
set -eu

# Runs a command, saves what it prints in the files out and err, and checks its exit code.
expect_exit() {
  expected_code=$1
  shift
  code=0
  "$@" > out 2> err || code=$?
  if [ "$code" != "$expected_code" ]; then
    echo "$*: expected exit code $expected_code, but got $code: $(cat err)"
    exit 1
  fi
}

expect_text() {
  grep -qF -- "$2" "$1" || { echo "expected '$2' in $1, but got: $(cat "$1")"; exit 1; }
}

expect_exit 0 "$PROGRAM" --help
expect_text out usage

expect_exit 0 "$PROGRAM" init case --prefix ACME
ls -ld case/private > mode
expect_text mode drwx------

expect_exit 0 "$PROGRAM" status case
expect_text out 'Next is VOL001, from ACME-0000001.'

mkdir docs
echo 'Our offer is attached.' > docs/offer.txt
echo 'SECRET prices' > docs/prices.txt
echo '###### prices' > docs/prices-redacted.txt
echo 'SECRET advice' > docs/advice.txt
cat > sheet.csv <<END
id,parent,file,pages,decision,redacted_file,reason
M1,,offer.txt,2,release,,
A1,M1,prices.txt,3,redact,prices-redacted.txt,SECRET reason
A2,A1,advice.txt,40,withhold,,SECRET reason
END

expect_exit 0 "$PROGRAM" preview case sheet.csv docs
approval=$(sed -n 's/.*--approve //p' out)
expect_exit 0 "$PROGRAM" issue case sheet.csv docs --approve "$approval"
expect_text out 'Issued VOL001: ACME-0000001 to ACME-0000006'

# The delivery has these files and no others, and nothing private.
group=case/deliveries/VOL001/ACME-0000001
[ "$(ls -A case/deliveries)" = VOL001 ]
[ "$(ls -A case/deliveries/VOL001 | wc -l)" -eq 2 ]
[ "$(ls -A $group | wc -l)" -eq 3 ]
cmp docs/offer.txt $group/ACME-0000001.txt
cmp docs/prices-redacted.txt $group/ACME-0000003.txt
expect_text $group/ACME-0000006.txt 'has been withheld'
if grep -E 'SECRET|advice|M1' case/deliveries/VOL001/index.csv $group/*; then exit 1; fi
expect_text case/private/VOL001-log.csv 'SECRET reason'

# A link or a pipe among the documents is refused.
ln -s ../sheet.csv docs/link.txt
mkfifo docs/pipe.txt
printf 'id,parent,file,pages,decision\nA,,link.txt,1,release\nB,,pipe.txt,1,release\n' > odd.csv
expect_exit 2 "$PROGRAM" preview case odd.csv docs
expect_text err 'line 2: docs/link.txt'
expect_text err 'line 3: docs/pipe.txt'

# The deliveries may be moved elsewhere.
mv case/deliveries handed-over
expect_exit 0 "$PROGRAM" status case
expect_text out 'Next is VOL002, from ACME-0000007.'

# The next installment is still delivered.
echo 'A later memo.' > docs/memo.txt
echo 'M2,,memo.txt,1,release,,' >> sheet.csv
expect_exit 0 "$PROGRAM" preview case sheet.csv docs
approval=$(sed -n 's/.*--approve //p' out)
expect_exit 0 "$PROGRAM" issue case sheet.csv docs --approve "$approval"
cmp docs/memo.txt case/deliveries/VOL002/ACME-0000007/ACME-0000007.txt

# One that was moved is rebuilt as it was, with no kept-back original, but not through a link.
rm docs/prices.txt docs/advice.txt
mv docs/offer.txt docs/moved.txt
ln -s moved.txt docs/offer.txt
expect_exit 2 "$PROGRAM" rebuild case VOL001 docs
expect_text err docs/offer.txt
[ "$(ls -A case/deliveries)" = VOL002 ]
mv docs/moved.txt docs/offer.txt
expect_exit 0 "$PROGRAM" rebuild case VOL001 docs
diff -r handed-over/VOL001 case/deliveries/VOL001

# Any case that init starts can be issued on a real disk, even with the longest numbers and
# extension. If it won't start one, it makes nothing.
cp docs/memo.txt docs/memo.numbers
printf 'id,parent,file,pages,decision\nA,,memo.numbers,1,release\n' > one.csv
for size in 1 64 65 128 231 232 250 255 256 5000; do
  prefix=$(printf "%${size}s" '' | tr ' ' A)
  if "$PROGRAM" init "case$size" --prefix "$prefix" --start 999999999999999 > out 2> err; then
    expect_exit 0 "$PROGRAM" preview "case$size" one.csv docs
    approval=$(sed -n 's/.*--approve //p' out)
    expect_exit 0 "$PROGRAM" issue "case$size" one.csv docs --approve "$approval"
  else
    [ "$size" -gt 64 ]
    [ ! -e "case$size" ]
  fi
done
