#!/bin/sh
# Checks that each example in the README prints what the README says, and then runs the first with
# another child's program.
set -eu

dir=tmp/readme
rm -rf $dir
mkdir -p $dir
status=0

check() {
  if [ "$2" != "$3" ]; then
    printf '%s gave\n%s\nand not\n%s\n' "$1" "$2" "$3"
    status=1
  fi
}

# Takes LANGUAGE N, and prints the README's Nth fenced block in that language.
fenced() {
  awk -v language="$1" -v wanted="$2" '
    /^```/ { is_inside = $1 == "```" language && ++count == wanted; next }
    is_inside
  ' README.md
}

# The Nth block of text is the Nth example's output. Only the import changes, since the package has
# no scope in its own folder.
for number in $(seq "$(grep -c '^```stet' README.md)"); do
  example=$dir/example$number
  fenced stet $number | sed 's|club/onceheap|onceheap|' > $example.stet
  stet build $example.stet --dev --quiet -o $example
  output=$($example)
  check "Example $number" "$output" "$(fenced text $number)"
done

# This child's program replaces `run`, and the example's `main` stays as it is. It's given its last
# line, and how many blocks to leak there. Its second run prints the records that the first run and
# its clear left.
{
  sed '/^fn run(/,/^}/d' $dir/example1.stet
  cat <<'END'

fn run(edit heap: OnceHeap) {
  if heap.describe(0x1000) is not :never_given(_) {
    for address in 0x1000..0x20000 by 16 {
      if heap.describe(onceheap.Address(address)) is :freed(block) { Console.print("{block}") }
    }

    return
  }

  numbers = Env.args().map(arg => arg.to_int() else panic("give LINE LEAKS"))
  heap.set_place(3)
  score = heap.allocate(8, :short)
  heap.set_place(numbers[0])
  heap.free(score)
  for _ in 0..numbers[1] { _ = heap.allocate(100, :short) }
}
END
} > $dir/child.stet
stet build $dir/child.stet --dev --quiet -o $dir/child

check "The last leaked block" "$($dir/child 9 100 | grep 0x4bd0 | sort -u)" \
  "the block of 100 bytes at 0x4bd0 was made at place 9, and freed at place 0"
check "The freed block" "$($dir/child 9 100 | grep 0x1000 | sort -u)" \
  "the block of 8 bytes at 0x1000 was made at place 3, and freed at place 9"

# Wherever a program stops, the frees that are put down to its lines are just those that it made.
# With 1,000 leaks it stops by running out of memory.
for line in $(seq 99); do
  for leaks in 0 1 100 1000; do
    check "Leaking $leaks blocks at line $line" \
      "$($dir/child $line $leaks | grep 'freed at place [1-9]' | sort -u)" \
      "the block of 8 bytes at 0x1000 was made at place 3, and freed at place $line"
  done
done

exit $status
