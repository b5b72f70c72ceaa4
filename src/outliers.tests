// These try the search that's for large plates on small ones, where the right answer is known.
import ./model
import ./samples { doubtful_marks, mark }

fn kept_of(pairs: [Pair]) -> List<Pair>? { search_from_triples(pairs, 50)?.kept }

test "a smudge that drags the fit toward itself is left out" {
  good = [mark(0, 0), mark(100, 0), mark(100, 100), mark(0, 100)]
  expect kept_of(good[..] + [mark(700, 500, 2)]) == good[..]
}

test "a mark that's far from the fit of any three others is taken back" {
  corners = [mark(0, 0), mark(500, 0, 0.1), mark(500, 500, 0.1), mark(0, 500)]
  expect kept_of(corners[..] + [mark(250, 0, 0, 1)]) == corners[..]
}

test "the exact distance overrules the rough one" {
  // The middle mark is 50.50000001 µm from the fit of all five.
  corners = [mark(0, 0), mark(700, 0), mark(700, 500), mark(0, 500)]
  expect kept_of(corners[..] + [mark(350, 250, 0.063125, 0.000001)]) == corners[..]
}

test "the search starts from every three of 20 marks" {
  triples = starting_triples(20)
  expect triples.all(((i, j, k)) => 0 <= i < j < k < 20)
  expect Set.of(triples).size == 20 * 19 * 18 / 6
}

// The search isn't exhaustive, so this holds it to the number of plates that it gets right today.
test "the search nearly always finds the best set on a noisy plate" {
  var rng = random.new(1), misses = 0
  for _ in 0..200 {
    pairs = doubtful_marks(7, edit rng)
    if kept_of(pairs) != model.best_set(pairs, 50) { misses += 1 }
  }

  expect misses <= 5
}
