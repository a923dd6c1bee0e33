import ./film { Sound }

fn silences_among(sounds: [(Time, Time)]) -> List<(Int, Int)> {
  var film = Film { title: "", length: 100 }
  for (start, end) in sounds { film.add_sound(Sound { start, end }) }
  find_silences(film).map(silence => (silence.start, silence.end))
}

test "a film with no sounds is one silence" { expect silences_among([]) == [(0, 100)] }

test "sounds may be out of order, overlap, or be inside one another" {
  expect silences_among([(70, 80), (10, 50), (20, 30), (45, 60)]) == [(0, 10), (60, 70), (80, 100)]
}

test "there's an empty silence at each end, but none where two sounds touch" {
  expect silences_among([(0, 40), (40, 100)]) == [(0, 0), (100, 100)]
  expect silences_among([(40, 100), (0, 10), (0, 40), (40, 50)]) == [(0, 0), (100, 100)]
  expect silences_among([(0, 40), (41, 100)]) == [(0, 0), (40, 41), (100, 100)]
}
