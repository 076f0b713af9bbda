#!/bin/sh
# Checks every far mountain against the moves, measures the rates in README.md, and makes every
# mountain as JavaScript too. It takes about a quarter of an hour. Run it after a change to
# site/src/rules or site/src/far.
#
# It works on a copy, since `stet test` runs every .tests file that's in the project.
set -eu
cd "$(dirname "$0")/.."
copy=$(mktemp -d)
trap 'rm -rf "$copy"' EXIT
mkdir "$copy/site"
cp -R package.stet "$copy"
cp -R site/src "$copy/site"
cd "$copy"

cat > site/src/far/everything.tests <<'END'
import ./audit { expect_playable, lucky_wins }
import ./charts { puzzle_at }
import ./ranges { Far, FarSize, last_number }

test "every answer can be reached by dragging and by the keys, and never by the shelf's order" {
  set_time_limit(30m)
  (size, first) = (each(FarSize.all), each(1..=4))
  for number in first..=last_number by 4 { expect_playable(puzzle_at(Far { size, number })) }
}

test "the lucky wins among 12,000 stacks are those in README.md" {
  set_time_limit(30m)
  (size, tall, flat) = each((FarSize.hill, 126, 95), (FarSize.fell, 27, 32), (FarSize.peak, 54, 21))
  expect (lucky_wins(size, false, 400), lucky_wins(size, true, 400)) == (tall, flat)
}
END

stet test site/src/far/everything.tests --optimized
stet test site/src/far/charts.tests --js --only fingerprint
