import ./helpers { fold_x, fold_y, ink, picture }

fn played(fresh: Freshness, moves: [Move]) -> Text {
  var paper = Sheet(4, fresh)
  for move in moves { paper = paper.after(move) }
  picture(paper)
}

test "each move dries the older marks by one, and a dry mark stays" {
  expect played(2, [ink(0, 0)]) == "2... .... .... ...."
  expect played(2, [ink(0, 0), ink(1, 0), ink(2, 0), ink(3, 0)]) == "0012 .... .... ...."
}

test "a copy is as wet as its source, and prints in its turn" {
  expect played(3, [ink(0, 1), fold_x(2)]) == ".... 2..2 .... ...."
  expect played(3, [ink(0, 1), fold_x(2), fold_y(2)]) == ".... 1..1 1..1 ...."
}

test "a fold prints both ways at once" {
  expect played(3, [ink(0, 0), ink(2, 3), fold_x(2)]) == "1..1 .... .... .22."
}

test "a mark prints on its last wet move, and never after" {
  expect played(1, [ink(0, 0), fold_x(2)]) == "0..0 .... .... ...."
  expect played(1, [ink(0, 0), fold_x(2), fold_y(2)]) == "0..0 .... .... ...."
}

test "a mark that hangs over the edge of the fold prints nowhere" {
  expect played(3, [ink(3, 0), ink(0, 1), fold_x(1)]) == "...1 22.. .... ...."
  expect played(3, [ink(0, 0), ink(1, 3), fold_y(3)]) == "1... .... .2.. .2.."
}

test "the quill or a wet print makes a dry mark wet again" {
  expect played(1, [ink(0, 0), ink(1, 1), ink(0, 0)]) == "1... .0.. .... ...."
  expect played(2, [ink(0, 0), ink(1, 1), ink(3, 0), fold_x(2)]) == "1..1 .00. .... ...."
}
