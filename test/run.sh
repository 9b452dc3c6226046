#!/bin/sh
# Tests the output and exit codes of the built program, $PROGRAM. It runs in an empty folder.
set -eu

# Runs a command, saves what it prints in the files out and err, and checks its exit code.
expect_exit() {
  expected_code=$1
  shift
  code=0
  "$@" > out 2> err || code=$?
  if [ "$code" != "$expected_code" ]; then
    echo "$*: expected exit code $expected_code, but got $code: $(cat err)"
    exit 1
  fi
}

expect_text() {
  grep -qF -- "$2" "$1" || { echo "expected '$2' in $1, but got: $(cat "$1")"; exit 1; }
}

expect_exit 0 "$PROGRAM" pack "$(dirname "$0")/../examples/moon.sketch" moon.mlp
expect_exit 0 "$PROGRAM" reduce moon.mlp light.mlp
expect_text out 'Before: 24 layers'
expect_text out 'After:  7 layers'
for view in everything artwork lettering; do
  "$PROGRAM" render moon.mlp before.png --show $view --replace
  "$PROGRAM" render light.mlp after.png --show $view --replace
  cmp before.png after.png
done

# The input isn't replaced, whatever name the output has for it.
cp moon.mlp copy.mlp
ln -s moon.mlp link.mlp
ln moon.mlp hard.mlp
for output in moon.mlp link.mlp hard.mlp; do
  expect_exit 2 "$PROGRAM" reduce moon.mlp $output
  expect_text err 'would replace the input'
done
cmp moon.mlp copy.mlp

# The report is never printed into a page.
expect_exit 2 "$PROGRAM" reduce moon.mlp /dev/stdout
expect_text err 'the report would be printed into this page'
[ ! -s out ]
expect_exit 2 "$PROGRAM" reduce moon.mlp out
expect_exit 2 sh -c '"$PROGRAM" reduce moon.mlp never.mlp >> hard.mlp'
cmp moon.mlp copy.mlp
"$PROGRAM" reduce moon.mlp /dev/stdout 2> err | cmp - /dev/null
expect_text err 'the report would be printed into this page'
"$PROGRAM" reduce moon.mlp /dev/null > /dev/null
"$PROGRAM" render moon.mlp /dev/stdout --show lettering | cmp - before.png
expect_exit 2 "$PROGRAM" reduce moon.mlp out --replace
expect_text err 'the report would be printed into this page'

# Nor is an error message.
expect_exit 2 sh -c '"$PROGRAM" reduce moon.mlp never.mlp >> moon.mlp 2>&1'
cmp moon.mlp copy.mlp
expect_exit 2 sh -c '"$PROGRAM" render moon.mlp /dev/stderr 2>> moon.mlp'
cmp moon.mlp copy.mlp

# Another page isn't replaced, however it's reached.
ln -s copy.mlp to_copy.mlp
ln -s nothing dangling
mkdir dev
cp copy.mlp dev/stdout
for output in copy.mlp to_copy.mlp dangling dev/stdout "/dev/..$PWD/copy.mlp" /dev/stdin /dev/fd/3; do
  expect_exit 2 "$PROGRAM" render light.mlp "$output" < copy.mlp 3>> copy.mlp
  expect_text err "$output: this file exists, and --replace"
  [ ! -s out ]
done
cmp moon.mlp copy.mlp
cmp moon.mlp dev/stdout
[ ! -e nothing ]

# Devices and streams need no option, even where the shell has connected a stream to a file.
ln -s /dev/null to_null
"$PROGRAM" render moon.mlp to_null
for output in /dev/stdout /dev/./stdout /dev/stderr /dev/fd/1 /dev/fd/2; do
  cp before.png twice
  "$PROGRAM" render moon.mlp $output --show lettering >> twice 2>&1
  cat before.png before.png | cmp - twice
done
"$PROGRAM" render moon.mlp /dev/fd/3 --show lettering 3> third.png
cmp before.png third.png

mkfifo pipe
for output in dev pipe; do
  expect_exit 3 "$PROGRAM" render moon.mlp $output
done

# Of the runs that save to one new name at once, just one succeeds, and the page is that run's.
for width in 1 2 3 4 5 6; do
  echo "page $width 1" > $width.sketch
  "$PROGRAM" pack $width.sketch $width.mlp
done
for round in 1 2 3 4 5 6 7 8 9 10; do
  for width in 1 2 3 4 5 6; do
    { "$PROGRAM" pack $width.sketch race$round.mlp 2> /dev/null && echo "0 $width" || echo $?; } &
  done >> codes$round
  wait
  [ "$(grep -cx 2 codes$round)" = 5 ]
  cmp race$round.mlp "$(sed -n 's/^0 //p' codes$round).mlp"
done

head -c 5000 moon.mlp > cut.mlp
expect_exit 1 "$PROGRAM" reduce cut.mlp never.mlp
expect_text err 'damaged or cut short'
[ ! -e never.mlp ]

printf 'Hello' > notes
expect_exit 1 "$PROGRAM" render notes out.png
expect_text err "isn't an .mlp page"

expect_exit 2 "$PROGRAM" render missing out.png
expect_text err 'no such file or folder'

expect_exit 0 "$PROGRAM" --help
expect_text out usage
