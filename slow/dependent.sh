#!/bin/sh
# Releases a program that depends on this package. That proves the package's claims again, for the
# program's own labels and with no saved proofs, so it takes a minute or two. Run it from the
# project's top after you change a claim or a proof.
set -eu

package=$PWD
work=$(mktemp -d)
trap 'rm -rf "$work"' EXIT

stet new "$work/user" tool empty
cd "$work/user"
stet add "$package" local/outlines
rm -f src/*.tests
cat > src/main.stet <<'END'
import local/outlines { Grid }

data Parcel { owner: Text, slope: F64 }

type Cover = depth(F64) | mixed(List<Cover>)

fn report<L: Equal + Copy>(take cells: List<L>, tolerance: pure fn(L) -> F64) {
  grid = Grid.new(2, 1, cells)
  for traced in [outlines.trace(grid), outlines.trace_connecting_corners(grid, _ => 0)] {
    painted = outlines.paint(traced.polygons(), 2, 1)
    tree = "{traced.roots()} {traced.children(0)}"
    Console.print("{painted.cells.size} {traced.polygon(0).area()} {traced.shared_length(0, 1)} {tree}")

    for map in [traced.simplify(1.5), traced.simplify_by_label(tolerance)] {
      areas = "{map.polygon(0).area()} {map.polygons()[1].area()}"
      Console.print("{map.paint().cells.size} {areas} {map.roots()} {map.children(0)}")
    }
  }
}

fn main() {
  report([0.5, 0.0 / 0.0], depth => if depth.is_nan() { 0.0 } else { depth * 2.0 })
  report([false, true], is_set => [3.0, 0.0][Int(is_set)])

  by_owner = Map<Text, F64>.of_pairs([("Ann", 0.0)])
  report(
    [Parcel { owner: "Ann", slope: 0.5 }, Parcel { owner: "Bo", slope: 0.5 }],
    parcel => by_owner.get(parcel.owner) else parcel.slope,
  )

  // The prover can't tell that `==` is transitive for these.
  report([Set.of([1]), Set.of([1, 2])], set => F64(set.size))
  report([Map.of_pairs([(1, 1)]), Map.of_pairs([(1, 2)])], map => F64(map.get(1) else panic("no 1")))
  report([Cover.depth(0.5), Cover.mixed([:depth(0.5)])], _ => 1.5)
}
END

stet release --fresh
out/main > printed
[ "$(sort -u printed)" = "2 1 1 [0, 1] []" ] && [ "$(wc -l < printed)" -eq 36 ]
echo "a dependent program is released, and runs"
