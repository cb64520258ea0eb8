#!/bin/sh
# Offloads two cards with the built program, and checks the copies with other tools.
set -eu

mkdir -p one/DCIM two/DCIM a b
head -c 3000000 /dev/urandom > one/DCIM/IMG_1.JPG
head -c 3000000 /dev/urandom > two/DCIM/IMG_1.JPG
: > one/DCIM/EMPTY.CTG
echo odd > "$(printf 'two/DCIM/not utf8 \377.JPG')"

"$PROGRAM" one two --to a --to b --memory 1M > out 2> err
[ "$(grep -c 'SAFE TO ERASE' out)" = 2 ]

# If dd's check failed by mistake, the run would pass with its copies read back from memory.
if dd --version 2>&1 | grep -q 'dd (coreutils)' && grep 'without GNU dd' err; then exit 1; fi

for file in one/DCIM/* two/DCIM/*; do
  name=${file#*/}
  tag=$(sha256sum < "$file" | cut -c 1-32)
  for drive in a b; do cmp "$file" "$drive/originals/${name%.*}-$tag.${name##*.}"; done
done

# A rerun writes nothing.
ls -ilR --full-time ?/originals ?/records > before
"$PROGRAM" two one --to b --to a > out 2> err
ls -ilR --full-time ?/originals ?/records | cmp - before

# Names that differ only in the part that's cut off still get a copy each.
mkdir long
stem=$(printf '%0250d' 0)
for n in 1 2; do echo "$n" > "long/$stem$n.JPG"; done
"$PROGRAM" long --to a --to b > out 2> err
for drive in a b; do [ "$(cat "$drive"/originals/0*.JPG | sort | tr -d '\n')" = 12 ]; done

# A record is what sha256sum prints, however odd the names are.
mkdir -p odd/A odd/.offload-drafts
for name in 'A\n' A.JPG A/B 'back\\slash' 'return\r' ' *' '\200' 'é' '\377' .offload-drafts/x; do
  path=$(printf "odd/$name.")
  echo "$name" > "${path%.}"
done
"$PROGRAM" odd --to a --to b --shoot odd > out 2> err
(cd odd && find . -type f -printf '%P\0' | LC_ALL=C sort -z | xargs -0 sha256sum --) > sums
odd_tag=$(sha256sum < sums | cut -c 1-32)
for drive in a b; do cmp sums "$drive/records/odd/$odd_tag.sha256"; done

# Either drive alone gives the card back, and isn't changed.
for drive in a b; do
  mkdir "from-$drive"
  chmod -R a-w "$drive"
  ls -ilAR --full-time --time=ctime "$drive" > before
  "$PROGRAM" --restore odd --from "$drive" --into "from-$drive" > out 2> err
  ls -ilAR --full-time --time=ctime "$drive" | cmp - before
  chmod -R u+w "$drive"
  [ "$(cat out)" = "$odd_tag: RESTORED: 10 files verified" ]
  diff -r odd "from-$drive/$odd_tag"
done

# So it does for large and empty files, and names that were shortened.
mkdir all
"$PROGRAM" --restore unnamed --from b --into all --memory 320K > out 2> err
for card in one two long; do
  tag=$(cd $card && find . -type f -printf '%P\0' | LC_ALL=C sort -z | xargs -0 sha256sum | sha256sum)
  diff -r $card "all/$(echo "$tag" | cut -c 1-32)"
done

# A pipe is neither waited for nor passed over.
mkfifo one/DCIM/pipe
code=0
"$PROGRAM" one --to a --to b > out 2> err || code=$?
[ "$code" = 1 ]
grep -q 'DO NOT ERASE' out

# A report has the very bytes that were printed, however odd the names are.
card=$(printf 'odd \033\377\n')
report=$(printf 'jobs/é \377/offload.txt')
mkdir "$card"
ln -s nowhere "$card/$(printf 'link\n\200')"
code=0
"$PROGRAM" "$card" --to a --to b --report "$report" > out 2> err || code=$?
[ "$code" = 1 ]
[ "$(wc -l < out)" = 2 ]
for drive in a b; do cmp out "$drive/$report"; done
