// These lie around the ends of words, at each of the first three levels.
const edges: List<Size> = [
  0, 1, 62, 63, 64, 65, 200, 4095, 4096, 4097, 9000, 262_143, 262_144, 600_000,
]

type Edge = Int where 0 <= it < 14
type Change = add(Edge) | remove(Edge)

test "a range is searched as a plain list would be" (changes: List<Change>) {
  var tree = BitTree.new(), numbers = List<Size>()
  for change in changes {
    match change {
      :add(at) => {
        tree.add(edges[at])
        numbers.push(edges[at])
      }
      :remove(at) => {
        tree.remove(edges[at])
        numbers.retain(number => number != edges[at])
      }
    }
  }

  for from in edges {
    for end in edges + [1 << 56] {
      inside = numbers.filter(number => from <= number < end)
      expect tree.first_in(from, end) == inside.min()
      expect tree.last_in(from, end) == inside.max()
    }
  }
}
