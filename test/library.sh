#!/bin/sh
# Adds the library to a new project, as its users would, and plans a morning from there.
set -eu

library=$(cd "$(dirname "$0")/.." && pwd)
scratch=$(mktemp -d)
trap 'rm -rf "$scratch"' EXIT
cd "$scratch"

stet new . tool empty
stet add "$library" airport/chutes
cat > src/main.stet <<'END'
import airport/chutes { Airport, Arrival, Chute, Flight, Minute, Plan, Report }

fn main() {
  bags: List<Arrival> = [Arrival { at: Minute(360), count: 70 }]
  flight = Flight { id: "BA1", airline: "BA", opens: Minute(300), closes: Minute(420), bags }
  given = Airport.checked(0, [Chute { id: "A1", max_bags: 100 }], [flight])
  Console.print(Report.of(chutes.make_plan(given)).sheet())
  Console.print(Report.of(Plan.checked(given, [none])).sheet())
}
END
stet run src/main.stet > sheets
cat sheets
grep -qF 'BA1     05:00  07:00   A1     70 local' sheets
grep -qF 'UNCOVERED: BA1' sheets
