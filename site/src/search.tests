fn link(from: Int, to: Int, gap: Int) -> Link { Link { from, to, gap, reason: :founding } }

test "the chain with the largest gap wins, in either direction" {
  all = [link(2, 3, 4), link(1, 3, 5), link(1, 2, 3)]
  expect strongest_chains(all, 1, :forward).get(3)?.links == [link(1, 2, 3), link(2, 3, 4)]
  expect strongest_chains(all, 3, :backward).get(1)?.links == [link(1, 2, 3), link(2, 3, 4)]
}

test "of two chains that say the same, the shorter is kept" {
  all = [link(1, 2, 3), link(2, 3, 4), link(1, 3, 7)]
  expect strongest_chains(all, 1, :forward).get(3)?.links == [link(1, 3, 7)]
}

test "a loop that adds up to no years is no contradiction" {
  expect strongest_chains([link(1, 2, 3), link(2, 1, -3)], 1, :forward).get(2)?.gap == 3
}

test "the shortest contradiction is the one that's reported" {
  all = [link(1, 2, 3), link(2, 3, 50), link(3, 1, 50), link(2, 1, -2)]
  _ = strongest_chains(all, 1, :forward) catch found {
    expect found.chain.links == [link(1, 2, 3), link(2, 1, -2)]
    return
  }

  expect false
}
