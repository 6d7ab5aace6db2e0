#!/bin/sh
# Checks that the built program's resident memory stays where it was once its heap has been made.
set -eu

if [ ! -r /proc/self/smaps_rollup ]; then
  echo "resident memory is only measured on Linux" > "$SKIP_FILE"
  exit 0
fi

stet build tests/programs/growth.stet --quiet -o tmp/growth
status=0

# Takes PAGES PLACES DEPTH WORK, and optionally how many KiB the used heap should take.
# Each heap gets a process of its own, since memory that an earlier one had used would be resident.
check() {
  figures=$(tmp/growth "$1" "$2" "$3" "$4")
  growth=${figures% *}
  size=${figures#* }
  if [ "$growth" -ge 256 ]; then
    echo "$1 pages, $2 places, depth $3: $4 grew by $growth KiB"
    status=1
  fi

  if [ $# -eq 5 ] && [ "$size" -ge $(($5 + 256)) ]; then
    echo "$1 pages, $2 places, depth $3: $4 took $size KiB, and not $5"
    status=1
  fi
}

# These four sizes keep growth from being cured by making a heap larger. They were measured on
# x86-64 Linux, with 4 KiB pages. Each is under 50 KiB more than its heap asks for, which is
# - 4,096 bytes for each page, about 372 for its bookkeeping, and 512 if there's more than one place
# - 48 bytes for each record, and 8 for each place if the depth is above 0.
#
# If one fails, run tmp/growth with that line's first four words, here and at the last commit that
# passed. Its second figure is the size. If that's only larger here, the heap has gained a field or
# a list, or makes one in another way (see heap/memory.stet), so mend that. If it's larger at both,
# the toolchain or the machine has changed, so put in the earlier commit's figure, and say so.
check 65536 1 0 page_blocks 285988
check 16 65536 1 free_everywhere 3704
check 16 65536 10 free_everywhere 31352
check 4096 100 4 two_runs 19968

# How a list gets its memory depends on its size, so these go from the smallest heap to one where
# even 4 bytes for each page would be over the limit.
for pages in 1 30 1000 5000 20000; do
  for places in 1 2 1000 65536; do
    for depth in 0 1 10; do
      check $pages $places $depth everything
    done
  done
done

check 16 1 1000000 everything
check 100000 65536 1 everything

exit $status
