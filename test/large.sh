#!/bin/sh
# Runs the built program on inputs far larger than a lesson needs, and on one that isn't text.
set -eu

words() { yes 'lorem ipsum' | tr '\n' ' ' | head -c "$1"; }

# Checks that the picture is complete, and has a caption for each repeat that the comparison counts.
check() {
  "$PROGRAM" "$@" -o large.svg 2> comparison
  [ "$(tail -c 7 large.svg)" = '</svg>' ]
  repeats=$(tail -n 3 comparison | awk '{ total += $(NF - 1) } END { print total }')
  [ "$(grep -c 'goes again at' large.svg)" = "$repeats" ]
}

check "$(words 120000)" --seed 1
check "$(words 2000)" --piece 1 --seed 1
check "$(words 100)" --piece 1 --seed 1 --window 100 --gap 1ms
check abcdefgh --seed 1 --loss 90 --delay 100h

# A link with 120,000 parcels in flight takes about a second, and not minutes.
timeout 30 "$PROGRAM" a --delay 120s --timeout 1ms --gap 1ms --text > transcript
[ "$(grep -c 'goes again at' transcript)" = $((3 * 239999)) ]

# Checks that a command line is refused, for a reason. That takes a fraction of a second, and the
# time limit stops a run that would fill the memory.
refuse() {
  reason=$1
  shift
  code=0
  timeout 8 "$PROGRAM" "$@" > output 2> error || code=$?
  [ "$code" = 2 ] || { echo "exit $code, where it should say: $reason"; exit 1; }
  [ ! -s output ]
  grep -q "$reason" error
}

refuse 'more than 250,000 repeats' abc --lose 2x1000000000 --text
refuse 'more than 250,000 repeats' abc --delay 100h --timeout 1us --gap 1us --text
refuse 'over 250 MB' abcdefgh --delay 1s --timeout 1ms --gap 1ms
refuse 'over 250 MB' abcdefgh --seed 1 --loss 99
refuse "the message isn't UTF-8" "$(printf 'caf\351')"

# Each of 240,000 captions lists 300 separate pieces.
refuse 'the text would be over 250 MB' "$(yes ab | tr -d '\n' | head -c 600)" --piece 1 --window 600 --gap 1us \
  --lose "$(seq -s ' ' -f '%gx800' 1 2 599)" --only selective-repeat --text

# U+10FEE9 is a character like any other, though it also stands for the byte above. See Options.typed_message.
"$PROGRAM" "$(printf 'caf\364\217\273\251')" --text | grep -q '^4 pieces,'

# Going back repeats three more pieces each time, but that only counts if it's shown.
refuse 'Resend everything would take more' abcd --lose 1x100000 --text
"$PROGRAM" abcd --lose 1x100000 --only stop-and-wait,selective-repeat --text > transcript
[ "$(grep -c 'goes again at' transcript)" = 200000 ]

# A ladder has the same limits. A cut doesn't lift the one on repeats, but it makes a smaller picture.
check "$(words 2000)" --piece 1 --seed 1 --ladder
check "$(words 2000)" --piece 1 --window 2000 --gap 1us --lose 1000 --ladder
refuse 'more than 250,000 repeats' abc --lose 2x1000000000 --ladder --until 1ms
refuse 'over 250 MB' abcd --lose 1x60000 --ladder
"$PROGRAM" abcd --lose 1x60000 --ladder --until 300ms -o large.svg 2> comparison
[ "$(grep -c 'goes again at' large.svg)" = 3 ]

# The widest numbers wrap too.
"$PROGRAM" "$(words 70000)" --piece 1 --bits 16 --lose 1,65537 --only go-back-N --ladder --text > wrapped
grep -q 'envelope 65537 (#0) arrives and delivers 65537$' wrapped
grep -q 'receipt "got none" (#65535) arrives and confirms nothing new$' wrapped
refuse 'a --window of at most 32768' "$(words 70000)" --piece 1 --bits 16 --window 65535
