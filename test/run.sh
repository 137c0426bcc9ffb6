#!/bin/sh
# Tests the output and exit codes of the built program, $PROGRAM. It runs in an empty folder.
set -eu

# Runs a command, saves what it prints in the files out and err, and checks its exit code.
expect_exit() {
  expected_code=$1
  shift
  code=0
  "$@" > out 2> err || code=$?
  if [ "$code" != "$expected_code" ]; then
    echo "$*: expected exit code $expected_code, but got $code: $(cat err)"
    exit 1
  fi
}

expect_text() {
  grep -qF -- "$2" "$1" || { echo "expected '$2' in $1, but got: $(cat "$1")"; exit 1; }
}

expect_exit 0 "$PROGRAM" sample pear -o pear.obj
test "$(grep -c '^f ' pear.obj)" = 500

expect_exit 0 "$PROGRAM" encode pear.obj -o pear.peel
expect_text err '2.00 bits a face'
expect_exit 0 "$PROGRAM" unfold pear.peel -o pear.pdf
expect_text err '18 pieces on 6 pages, for a model of 197 mm'

"$PROGRAM" decode - < pear.peel | expect_exit 0 "$PROGRAM" encode - -o again.peel
cmp pear.peel again.peel

# An output needn't be a plain file.
"$PROGRAM" decode pear.peel -o back.obj
expect_exit 0 "$PROGRAM" decode pear.peel -o /dev/stdout
cmp out back.obj
expect_exit 0 "$PROGRAM" decode pear.peel -o /dev/null
test ! -s err
mkfifo pipe
timeout 20 cmp pipe back.obj &
expect_exit 0 "$PROGRAM" decode pear.peel -o pipe
wait $!
ln -s target.obj link.obj
expect_exit 0 "$PROGRAM" decode pear.peel -o link.obj
test -L link.obj
cmp target.obj back.obj

# No command replaces its input, however that or the output is reached.
touch in
ln -s in soft
ln in hard
for command in encode decode unfold; do
  if [ $command = encode ]; then original=pear.obj; else original=pear.peel; fi
  cp $original in
  for source in in soft hard /dev/stdin -; do
    for target in in soft hard; do
      expect_exit 2 "$PROGRAM" $command $source -o $target < in
      expect_text err 'the output would replace the input'
      cmp $target $original
    done
  done
done

# Whatever keeps the output from being written, the exit code is 3.
ln -s loop loop
for target in missing/out pear.obj/out . /dev/full loop; do
  for command in 'sample cube' 'encode pear.obj' 'decode pear.peel' 'unfold pear.peel'; do
    expect_exit 3 "$PROGRAM" $command -o $target
  done
done

"$PROGRAM" sample torus | expect_exit 1 "$PROGRAM" encode - -o torus.peel
expect_text err 'the mesh has 1 handle'
test ! -e torus.peel

expect_exit 0 "$PROGRAM" --help
expect_text out usage
