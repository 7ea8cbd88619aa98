import ./grid

// These pictures were worked out from the solutions by a separate program.
table drawn(folio: Folio) -> Str {
  :wreath    => "..##.. .#..#. #....# #....# .#..#. ..##.."
  :garden    => "#..##..# ........ ........ #..##..# #..##..# ........ ........ #..##..#"
  :beetle    => "#....# .#..#. ..##.. ...... .#..#. #....#"
  :vines     => "#....# .#..#. #....# #....# .#..#. #....#"
  :tulip     => ".#..#. .####. ..##.. ..#... ...#.. ......"
  :rings     => ".##..##. #..##..# #..##..# .##..##. .##..##. #..##..# #..##..# .##..##."
  :fish      => "........ ..##.... .#..#..# #....##. #....##. .#..#..# ..##.... ........"
  :chalice   => "#....# #....# .#..#. ..##.. ..##.. .####."
  :daisies   => ".#....#. #.#..#.# .#....#. ........ ........ .#....#. #.#..#.# .#....#."
  :lace      => ".#.##.#. #.#..#.# .#.##.#. ........ ........ .#.##.#. #.#..#.# .#.##.#."
  :compass   => "#..##..# ........ ..#..#.. #..##..# #..##..# ..#..#.. ........ #..##..#"
  :heart     => "........ .##..##. #..##..# #......# .#....#. ..#..#.. ...##... ........"
  :window    => ".##..##. #..##..# #.#..#.# .#.##.#. .#.##.#. #.#..#.# #..##..# .##..##."
  :knot      => "..####.. ..#..#.. ##.##.## #.#..#.# #.#..#.# ##.##.## ..#..#.. ..####.."
  :butterfly => ".#.#..#.#. #.#....#.# .#.#..#.#. #.#....#.# ...####... ...####... #.#....#.# .#.#..#.#. #.#....#.# .#.#..#.#."
  :star      => "..#....#.. ...#..#... #...##...# .#..##..#. ..##..##.. ..##..##.. .#..##..#. #...##...# ...#..#... ..#....#.."
  :cross     => "....##.... ...#..#... ...#..#... .##.##.##. #..#..#..# #..#..#..# .##.##.##. ...#..#... ...#..#... ....##...."
  :carpet    => "#........# .#..##..#. ..##..##.. ..##..##.. ##..##..## ##..##..## ..##..##.. ..##..##.. .#..##..#. #........#"
}

test "each folio's solution leaves its ornament, with no move to spare" {
  folio = each(Folio.all)
  puzzle = folio.puzzle()
  size = puzzle.pattern.size
  marks = grid.squares(size).map(square => if puzzle.wants(square) { "#" } else { "." })
  expect marks.chunks(size).map(row => row.join("")).join(" ") == drawn(folio)
  expect notation.write(puzzle.solution) == folio.solution
}

expect Folio.wreath.next() == Folio.garden and Folio.carpet.next() is none
