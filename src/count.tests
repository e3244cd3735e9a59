import ./rules { Table }
import ./samples { file_of }

// Each pair is an assembly and one of its parts.
fn counted(pairs: [(Int, Int)], found: [Int]) -> List<Int> {
  records = List.filled_by(pairs.size, i => "#{100 + i}=PARTS(#{pairs[i].0},(#{pairs[i].1}));")
  text = file_of(records.map(record => record[..]))
  outermost(Model.new(text, Table.new("PARTS members=2 whole=1")), found)
}

test "a part of another that's found isn't counted, whatever lies between them" {
  chain = [(4, 3), (3, 2), (2, 1)]
  expect counted(chain, [1, 2, 3, 4]) == [4]
  expect counted(chain, [1, 4, 5]) == [4, 5]
}

test "the parts of an assembly that isn't found are each counted" {
  expect counted([(1, 2), (1, 3)], [2, 3]) == [2, 3]
}

test "two assemblies that share a part are both counted" {
  expect counted([(1, 3), (2, 3), (3, 4)], [1, 2, 4]) == [1, 2]
}

test "a record in a ring is counted unless another that's found leads to it" {
  ring = [(1, 2), (2, 3), (3, 1), (4, 2)]
  expect counted([(1, 1)], [1]) == [1]
  expect counted(ring, [1]) == [1]
  expect counted(ring, [1, 3]).is_empty()
  expect counted(ring, each([1, 4], [4, 1])) == [4]
}
