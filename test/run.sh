#!/bin/sh
# Runs the built program, $PROGRAM, in an empty folder.
set -eu

# Runs the program, saves what it prints in the files out and err, and checks its exit code.
expect_exit() {
  expected_code=$1
  shift
  code=0
  "$PROGRAM" "$@" > out 2> err || code=$?
  [ "$code" = "$expected_code" ] || { echo "$1: exited with $code, not $expected_code"; exit 1; }
}

expect_text() {
  grep -qF -- "$2" "$1" || { echo "expected '$2' in $1, but got: $(head -c 500 "$1")"; exit 1; }
}

repeat() {
  awk -v times="$1" -v text="$2" 'BEGIN { while (times-- > 0) printf "%s", text }'
}

example='Azure, on a bend Or three mullets of the field'
expect_exit 0 explain "$example"
expect_text out 'A blue shield with a gold diagonal band bearing three blue stars.'
expect_exit 0 compare "$example" 'Az. a bend or charged with 3 molets in bend of the 1st'
expect_exit 1 compare "$example" 'Azure, a bend between three mullets Or'
expect_text out '2 differences:'

# Neither a control character nor a byte that isn't UTF-8 reaches the terminal.
expect_exit 2 standard "$(printf 'Or \033[2J')"
expect_text err '\x1b[2J'
expect_exit 2 standard "$(printf 'Or \377')"
iconv -f UTF-8 -t UTF-8 err > checked

# Runs the program with its output on a full disk.
expect_lost_output() {
  code=0
  "$PROGRAM" "$@" > /dev/full 2> err || code=$?
  [ "$code" = 101 ] || { echo "$*: exited with $code on a full disk, not 101"; exit 1; }
  expect_text err output
}

if [ -c /dev/full ]; then
  expect_lost_output explain Or
  expect_lost_output standard Or
  expect_lost_output words
  expect_lost_output compare Or Or
  expect_lost_output compare Or Vert
fi

# These are about as long as Linux lets one argument be.
rows="Or, 120000 roses Vert $(repeat 60000 '2 ')"
expect_exit 0 explain "$rows"
expect_exit 0 compare "$rows" "$rows"
expect_exit 2 standard "Or $(repeat 10000 'a chief vt ')"
expect_text err 'something else already lies in this place'
expect_exit 0 standard "Or $(repeat 120000 ,)"
expect_exit 2 standard "Or a fess vt betw a hurt & a hurt in base $(repeat 12000 '&1 in base')"
expect_text err 'something else already lies in this place'
expect_exit 0 explain "Or a fess and $(repeat 60000 ,) in base $(repeat 60000 ,) a rose Vert"
expect_exit 0 explain "Or a chief vt a canton paly $(repeat 60000 ,) of the 1st $(repeat 60000 ,) & 2nd"
expect_text out 'a canton paly of six Or and Vert'
expect_exit 2 standard "Or billety $(repeat 6000 'a chief paly or&gu ')"
expect_text err 'something else already lies in this place'
expect_exit 2 standard "Per fess or&gu $(repeat 15000 'a chief ') counterchanged"
expect_text err 'something else already lies in this place'
armed="Or a lion gu armed $(repeat 60000 ,) & langued $(repeat 60000 ,) az"
expect_exit 0 explain "$armed"
expect_text out 'a lion rampant Gules armed and langued Azure'
expect_exit 1 compare "$armed" 'Or a lion gu armed az'
expect_text out 'tongue: Azure (blue) vs. Gules (red)'
expect_exit 2 standard "Or $(repeat 4800 'overall a lion gu armed az ')"
expect_text err 'something else already lies in this place'
expect_exit 2 standard "Or a lion gu $(repeat 20000 'armed&')langued az"
expect_text err twice
expect_exit 2 standard "Or a fess vt, in chief and $(repeat 120000 ,) in base a hurt"
expect_text err 'two places'
bare="Or a lion in chief $(repeat 12000 '&1 in base') gu"
expect_exit 2 standard "$bare armed az"
expect_text err ambiguous
expect_exit 2 standard "$bare on a chief az as many plates"
expect_text err ambiguous
expect_exit 1 compare "Or a bordure sa $(repeat 120000 ,) over all a bend gu" 'Or a bend gu a bordure sa'
expect_text out 'over all: a bend Gules vs. nothing'
expect_exit 0 compare "Or a fess, in chief a bar $(repeat 120000 ,) in base a bar gu" 'Or a fess betw 2 bars gu'
