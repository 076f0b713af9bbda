#!/bin/sh
# Checks every far mountain against the moves, measures the rates in README.md, and makes every
# mountain as JavaScript too. It takes about a quarter of an hour. Run it after a change to
# site/src/rules or site/src/far.
#
# It works on a copy, since `stet test` runs every .tests file that's in the project.
set -eu
cd "$(dirname "$0")/.."
copy=$(mktemp -d)
trap 'rm -rf "$copy"' EXIT
mkdir "$copy/site"
cp -R package.stet "$copy"
cp -R site/src "$copy/site"
cd "$copy"

# Only separate tests run side by side, so the work is shared out among several.
{
  cat <<END
import ./audit { expect_playable, lucky_wins }
import ./charts { puzzle_at }
import ./ranges { Far, FarSize, last_number }
END

  for size in peak fell hill; do
    for first in 1 2 3 4; do
      cat <<END

test "every fourth $size from $first can be won by dragging and by keys, and not by the shelf" {
  set_time_limit(30m)
  for number in $first..=last_number by 4 {
    expect_playable(puzzle_at(Far { size: FarSize.$size, number }))
  }
}
END
    done
  done

  while read -r size tall flat; do
    cat <<END

test "the lucky wins of a $size are those in README.md" {
  set_time_limit(30m)
  expect (lucky_wins(:$size, false, 400), lucky_wins(:$size, true, 400)) == ($tall, $flat)
}
END
  done <<END
peak 54 21
fell 27 32
hill 126 95
END
} > site/src/far/everything.tests

stet test site/src/far/everything.tests --optimized
stet test site/src/far/charts.tests --js --only fingerprint
