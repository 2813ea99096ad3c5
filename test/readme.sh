#!/bin/sh
# Adds the package to a new project with just the grants that README.md gives, and tries README.md's
# examples there.
set -e

package=$(pwd)
work=$(mktemp -d)
trap 'rm -rf "$work"' EXIT

# Prints README.md's nth block of Stet.
example() {
  awk -v n="$1" '/^```/ { inside = /stet/ && ++seen == n; next } inside' "$package/README.md"
}

stet new "$work/survey" tool empty
cd "$work/survey"
stet add "$package" survey/benchmarks
sed -e 's/^  may run nothing$/  may connect to $REGISTER_URL/' package.stet > "$work/limits"
{ cat "$work/limits"; echo "  may use Clock, grants.Site, tasks"; } > package.stet
example 1 > src/main.stet
example 2 > src/main.tests

stet test > "$work/tested" 2>&1 || { cat "$work/tested"; exit 1; }
grep -q '1 test passed' "$work/tested"

# The control book's example needs one more limit. test/book.py runs it.
sed -i 's/^  may connect to $REGISTER_URL$/&\n  may edit job.book/' package.stet
example 3 > src/main.stet
stet check
