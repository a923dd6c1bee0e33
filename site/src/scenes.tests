fn scenes_at(changes: [(Int, Text)], times: [Int]) -> List<(Int, Text)> {
  marked = changes.map(((at, name)) => SceneChange { at, name })
  times.filter_map(time => scene_at(marked, time)).map(scene => (scene.start, scene.name))
}

test "a time is in the last scene that began at or before it, which may go by its position" {
  expect scenes_at([(400, " "), (200, " The\nharbor ")], [0, 199, 200, 399, 400])
    == [(0, "Scene 1"), (0, "Scene 1"), (200, "The harbor"), (200, "The harbor"), (400, "Scene 3")]
}

test "a change at 0:00 only names the first scene" {
  expect scenes_at([(0, "Dawn"), (200, "")], [0, 200]) == [(0, "Dawn"), (200, "Scene 2")]
  expect scenes_at([(0, "")], [50]) == [(0, "Scene 1")]
}

test "with no changes there's no scene to name" { expect scenes_at([], [0, 50]).is_empty() }
