#!/bin/sh
# Builds the README's clearing example, and runs it as shown and then with another child's program.
set -eu

dir=tmp/readme
mkdir -p $dir
status=0

check() {
  if [ "$2" != "$3" ]; then
    printf '%s gave\n%s\nand not\n%s\n' "$1" "$2" "$3"
    status=1
  fi
}

sed -n '/^## Running it again/,/^```$/p' README.md \
  | sed '1,/^```stet/d; $d; s|club/onceheap|onceheap|' > $dir/shown.stet
stet build $dir/shown.stet --dev --quiet -o $dir/shown
check "The example" "$($dir/shown)" \
  "$(for run in 1 2 3 4 5 6 7 8 9 10; do echo "run $run: line 9 left 100 blocks on 3 pages"; done)"

# This child's program takes the place of `run`, and the example's `main` stays as it is. It's given
# its last line, and how many blocks to leak there. Its later runs print the records that the first
# run and its clear left.
{
  sed '/^fn run(/,/^}/d' $dir/shown.stet
  cat <<'END'

fn run(edit heap: OnceHeap) {
  if heap.describe(0x1000) is not :never_given(_) {
    for address in 0x1000..0x20000 by 16 {
      if heap.describe(onceheap.Address(address)) is :freed(block) { Console.print("{block}") }
    }

    return
  }

  numbers = Env.args().map(arg => arg.to_int() else panic("give LINE LEAKS"))
  heap.set_place(3)
  score = heap.allocate(8, :short)
  heap.set_place(numbers[0])
  heap.free(score)
  for _ in 0..numbers[1] { _ = heap.allocate(100, :short) }
}
END
} > $dir/child.stet
stet build $dir/child.stet --dev --quiet -o $dir/child

check "The last leaked block" "$($dir/child 9 100 | grep 0x4bd0 | sort -u)" \
  "the block of 100 bytes at 0x4bd0 was made at place 9, and freed at place 0"
check "The freed block" "$($dir/child 9 100 | grep 0x1000 | sort -u)" \
  "the block of 8 bytes at 0x1000 was made at place 3, and freed at place 9"

# Wherever a program stops, the frees that are put down to its lines are just those that it made.
# With 1,000 leaks it stops by running out of memory.
for line in $(seq 99); do
  for leaks in 0 1 100 1000; do
    check "Leaking $leaks blocks at line $line" \
      "$($dir/child $line $leaks | grep 'freed at place [1-9]' | sort -u)" \
      "the block of 8 bytes at 0x1000 was made at place 3, and freed at place $line"
  done
done

exit $status
