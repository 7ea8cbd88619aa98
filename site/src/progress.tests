import ./helpers { written }

fn wreath_score(draft: Str) -> Int? {
  var progress = Progress()
  progress.record(:wreath, written(draft))
  progress.best(:wreath)
}

test wreath_score {
  "6-4-c1-b2-a3-x3-y3"    => 5
  "6-4-c1-c1-b2-a3-x3-y3" => 6
  "6-4"                   => none
  "6-4-a1"                => none
  "6-4-c1-b2-a3-x3"       => none
  "6-4-a1-c1-b2-a3-x3-y3" => none
  "6-6-c1-b2-a3-x3-y3"    => none
  "8-4-c1-b2-a3-x3-y3"    => none
}
