#!/bin/sh
# Adds the package to a new program, and proves that program. An importer proves the package's
# claims again without proofs/found, so a proof that only just passes here can fail there.
set -eu

package=$(cd "$(dirname "$0")/.." && pwd)
program=$(mktemp -d)
trap 'rm -rf "$program"' EXIT
cd "$program"

stet new . tool empty > /dev/null
rm -f src/*.tests
cat > src/main.stet <<'STET'
import survey/raking { Grouping, Record }

fn main() {
  age = Grouping { name: "age", totals: [("old", 2.0)] }
  Console.print("{raking.rake([Record { categories: ["old"] }], [age]).best_effort().weights}")
}
STET

report=$(stet add "$package" survey/raking 2>&1)
echo "$report"
if echo "$report" | grep -Eq 'may not terminate|unproved guards'; then
  echo "users are warned of more than the one guard that README.md mentions" >&2
  exit 1
fi

stet prove --fresh
test "$(stet run src/main.stet)" = "[2]"

# Each of README.md's examples is a whole program, and is followed by what it prints.
awk '
  /^```stet/ { count += 1; file = "example" count ".code"; next }
  /^```text/ { file = "example" count ".out"; next }
  /^```/ { file = ""; next }
  file { print > file }
' "$package/README.md"

for code in example*.code; do
  cp "$code" src/main.stet
  stet run src/main.stet | diff "${code%.code}.out" -
done
