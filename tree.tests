const folder = Id(1)
const file = Id(2)

fn second(n: u8) -> Moment { Moment.from_seconds(n) }

fn file_in_folder() -> Tree {
  var tree = Tree.new()
  tree.put(folder, second(1), Place { parent: root, name: "a" })
  tree.put(file, second(1), Place { parent: folder, name: "x" })
  tree
}

test "a path follows the names that its items had at the time" {
  var tree = file_in_folder()
  tree.put(folder, second(2), Place { parent: root, name: "b" })
  tree.put(folder, second(3), none)
  expect [0, 1, 2].map(n => tree.resolve(["a", "x"], second(u8(n)))) == [none, file, none]
  expect [1, 2, 3].map(n => tree.resolve(["b", "x"], second(u8(n)))) == [none, file, none]
  expect tree.resolve([], second(0)) == root
}

test "putting an item back at the same moment leaves no trace" {
  var tree = file_in_folder()
  tree.put(file, second(2), Place { parent: root, name: "y" })
  tree.put(file, second(2), Place { parent: folder, name: "x" })
  expect tree == file_in_folder()

  tree.put(file, second(1), none)
  tree.put(folder, second(1), none)
  expect tree == Tree.new()
}
