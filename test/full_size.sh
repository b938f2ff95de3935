#!/bin/sh
# Checks every column of an optimized build, whose vector code and threads the other tests don't run.
set -e
stet build bench/main.stet -o tmp/full_size

# This fills every section that a command can name.
tmp/full_size 67108864 16

# Each of the other sizes of transposition, with a last section that's partly full.
for width in 7 32 64; do
  tmp/full_size 3000001 "$width"
done

# Several batches in one memory, so that later ones use the rows that earlier ones freed.
stet build bench/parcels.stet -o tmp/full_size_parcels
tmp/full_size_parcels 3 20000000

# A choice and the reports, with few items picked in a full memory, and then half of them and all.
stet build bench/reports.stet -o tmp/full_size_reports
tmp/full_size_reports 67108864 1000
tmp/full_size_reports 3000001 2
tmp/full_size_reports 3000001 1

# A few corrections in a full memory, and then a list so long that many items come twice.
stet build bench/corrections.stet -o tmp/full_size_corrections
tmp/full_size_corrections 67108864 15 100
tmp/full_size_corrections 1000001 64 1000001

# Most hosts lack AVX-512, and run another version of the vector code.
stet build bench/main.stet --no-avx512 -o tmp/full_size_avx2
for width in 7 16 32 64; do
  tmp/full_size_avx2 3000001 "$width"
done

stet build bench/reports.stet --no-avx512 -o tmp/full_size_reports_avx2
tmp/full_size_reports_avx2 3000001 1000

# Copies of a memory that was trimmed after seven 64-bit answers had been freed. This is last
# because it compares times. test/readme.sh starts at the same time as this script, and is much
# shorter, so by now it's no longer competing for the cores.
stet build bench/copies.stet -o tmp/full_size_copies
tmp/full_size_copies 20000000 > tmp/full_size_copies.txt
grep -x "491 rows are free, and each copy's total is 299890000000" tmp/full_size_copies.txt
