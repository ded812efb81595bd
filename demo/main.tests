import server/scenarios { run_command }

test "paths that share a folder share a group" {
  tree = read_tree("3 a/x\n\n 4 b\n5 a/y z\n")
  expect tree.children(tree.root()).map(node => tree.item(node)) == ["a", "b"]
  expect tree.leaves(tree.root()).map(node => tree.item(node)) == ["x", "y z", "b"]
}

test "a bad line is named" {
  expect read_tree("3 a\nb") fails BadLine { number: 2, .. }
  expect read_tree("3.5 a") fails BadLine { number: 1, .. }
  expect read_tree("3 a\n-1 b") fails BadLine { number: 2, .. }
}

test "each tile is drawn, with its name escaped" {
  tree = read_tree("1000000 R&D\n1 pens\n1 clips")
  svg = draw(tree, Layout(tree, canvas)).text()
  expect svg.count("<rect ") == 3
  expect svg.contains(">R&amp;D</text>") and svg.contains("<title>2 more: 2</title>")
}

// XML forbids most control characters, and a file's name may have any of them.
test "a control character in a name doesn't spoil the picture" with scenarios {
  scenarios.run(main, autostart: false, () => {
    svg = run_command("", input: "5 a\u{1b}b/c\u{1}d\n").stdout
    expect svg.contains(">a\u{fffd}b</text>") and svg.contains("<title>c\u{fffd}d: 5</title>")
  })
}
