#!/bin/sh
# Releases a user's program for each of the package's calls, and then one that has them
# all. How a proof's search goes depends on the rest of the program, so each is a separate try.
# This takes some minutes. Run it from the project's top after a change to a claim or a proof.

set -eu
. test/user_program.sh

town='Network.new(2, [Link { from: 0, to: 1, cost: 1 }])'
plan="Plan.new($town, 0, 1, 1.0)"
gate="GoalPlan.new($town, 1, 1.0)"
crowd='[CrowdRow { start: 0, travelers: 5 }]'
study="TripTable.new($town, [TripRow { start: 0, goal: 1, travelers: 5 }], 1.0)"

calls="$town.node_count
$plan.least_cost
$plan.draw(edit rng).cost
$plan.draw_distinct(2, edit rng).size
$plan.route_along([0]) is none
$plan.link_chances()
$plan.expected_traffic(5)
$plan.loads(5, edit rng)
$gate.least_cost(0)
$gate.average_cost(0)
$gate.draw(0, edit rng).cost
$gate.draw_distinct(0, 2, edit rng).size
$gate.route_along(0, [0]) is none
$gate.expected_traffic($crowd)
$gate.loads($crowd, edit rng)
$study.expected_traffic
$study.loads(edit rng)"

# Writes a program that prints each of these expressions.
program() {
  names=$(echo "$1" | grep -oE '\b[A-Z][A-Za-z]+' | sort -u | paste -sd, - | sed 's/,/, /g')
  echo "import local/detours { $names }"
  case $1 in
    *rng*) printf 'import random\nfn main() {\n  var rng = random.new(1)\n' ;;
    *) echo 'fn main() {' ;;
  esac
  echo "$1" | sed 's/.*/  Console.print("{&}")/'
  echo '}'
}

number=0
echo "$calls" | while read -r call; do
  number=$((number + 1))
  program "$call" | release_and_run "call_$number"
done

program "$calls" | release_and_run all
echo "Every program was released."

# A release searches longer than this does, which leaves a margin for programs that weren't tried.
mkdir "$scratch/bare"
cp -R detours.stet package.stet src test tests "$scratch/bare"
(cd "$scratch/bare" && stet prove --fresh)
