test "each span goes to the group that the plan names" {
  groups = collect(Plan { group_of: [[1, 0], [], [1]], group_count: 2, is_lowest: true })
  expect groups == [
    Group { members: [Member { annotator: 0, index: 1 }] },
    Group { members: [Member { annotator: 0, index: 0 }, Member { annotator: 2, index: 0 }] },
  ]
}
