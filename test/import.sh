#!/bin/sh
# Another project imports the package, with a type of leaf of its own. Its `stet prove` proves the
# picker again for that type, which the package's own proofs can't vouch for.
set -eu

package=$PWD
project=$(mktemp -d)
trap 'rm -rf "$project"' EXIT
cd "$project"
grep '^stet ' "$package/package.stet" > package.stet
mkdir src

cat > src/main.stet <<'END'
import local/spread { CatchUpRate, PastPicks, Tree }

type Product { name: Text, cents: Int }
  claim @cents >= 0

fn first_page(take tree: Tree<Product>, count: Size) -> List<Product> {
  claim result.is_prefix_of((old tree).listing())
  claim result.size == min(count + 1, (old tree).listing().size)

  var picker = tree.picker()
  var page = picker.next_batch(count)
  if take picker.next_explained() is some((product, _)) { page.push(product) }
  page
}

fn main() {
  [count, rate] = Env.args().map(arg => arg.to_int() else panic("not a number")) else return
  var tree = Tree<Product>.new()
  for branch in ["a", "b"] {
    for rank in 1..=4 { tree.add([branch], Product { name: "{branch}{rank}", cents: 100 }, rank) }
    tree.set_weight([branch], Int.max_value())
  }

  if PastPicks.of(count) is some(past_picks) and CatchUpRate.of(rate) is some(catch_up_rate) {
    tree.add_past_picks(["a"], past_picks)
    tree.set_catch_up_rate(catch_up_rate)
    Console.print(first_page(tree, 7).map(product => product.name).join(" "))
  } else {
    Console.print("refused")
  }
}
END

stet add "$package" local/spread
stet prove
stet build --dev -o shop

expect() {
  answer=$(./shop "$1" "$2")
  [ "$answer" = "$3" ] || { echo "$1 past picks at a rate of $2 gave: $answer" >&2; exit 1; }
}

expect -1 1 refused
expect 1000000001 1 refused
expect 0 0 refused
expect 0 101 refused
expect 1000000000 100 "b1 b2 b3 b4 a1 a2 a3 a4"
