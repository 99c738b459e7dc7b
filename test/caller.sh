#!/bin/sh
# Adds the library to another project, and calls it from there. Tests in this project can import
# private modules, so they don't show what a caller can reach.
set -eu

library=$(cd "$(dirname "$0")/.." && pwd)
work=$(mktemp -d)
trap 'rm -rf "$work"' EXIT
cd "$work"
stet new caller tool empty
cd caller
stet add "$library" feast/catering

cp "$library/examples/feast.json" src/
cat > src/main.stet <<'END'
import feast/catering { Event }
import feast/catering/report

const sample: [u8] = embed "feast.json"

fn main() {
  event = Event.from_json(sample)
  Console.print(report.render(event, catering.quote(event)).trim_end())
}
END
stet run > printed
diff "$library/examples/feast.txt" printed

# The program in README.md has to print what README.md says.
sed -n '/^```stet$/,/^```$/p' "$library/README.md" | sed '1d;$d' > src/main.stet
stet run > printed
sed -n 's/.*This program prints `\([^`]*\)`.*/\1/p' "$library/README.md" | diff - printed
