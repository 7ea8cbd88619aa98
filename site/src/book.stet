// The pages that come with the game, in the order that they're meant to be played.
import ./notation
import ./puzzle { Puzzle }

pub table Folio | title: Str        | solution: Str {
  wreath        | "Laurel Wreath"   | "6-4-c1-b2-a3-x3-y3"
  garden        | "Knot Garden"     | "8-4-a1-a4-x2-x4-y4"
  beetle        | "Stag Beetle"     | "6-3-c3-a1-b2-x3-y3"
  vines         | "Two Vines"       | "6-3-b2-b5-a1-x3-y2-y3"
  tulip         | "Tulip"           | "6-3-c2-b1-c3-x3-y1-c4-d5"
  rings         | "Four Rings"      | "8-5-b1-a2-x2-x4-y2-y4"
  fish          | "Friday’s Fish"   | "8-4-c2-b3-a4-x3-y4-x6"
  chalice       | "Chalice"         | "6-4-c6-a1-b3-c4-x3-y1-y4"
  daisies       | "Daisies"         | "8-4-a2-a7-b1-c7-x4-y3-y4"
  lace          | "Lace Cuffs"      | "8-4-a2-a7-b1-x3-x4-y3-y4"
  compass       | "Compass"         | "8-4-c3-c6-a1-d1-x4-y2-y4"
  heart         | "Heart"           | "8-3-c2-b2-a3-x4-y3-d3-c6-d7-x4"
  window        | "Rose Window"     | "8-4-b1-a2-x2-x4-y4-a3-b4-x3-x4-y4"
  knot          | "Endless Knot"    | "8-4-c1-b3-x3-x4-y4-c2-a3-x4-y3-y4"
  butterfly     | "Butterfly"       | "10-5-d5-y5-b1-a2-x4-x5-y4-y5"
  star          | "Morning Star"    | "10-4-a3-b4-x3-x5-y5-c1-d2-x5-y3-y5"
  cross         | "Abbot’s Cross"   | "10-4-b4-a5-x2-x5-y5-e1-d2-x5-y2-y5"
  carpet        | "The Carpet Page" | "10-5-a1-j1-b2-c3-y3-y5-x3-x5"
}

// What the scribe has written in the margin. The first few notes teach the game.
pub table margin_note(folio: Folio) -> Str {
  :wreath    => "Twelve leaves, and supper is in five moves. I shall ink one corner’s three, and let the page do the rest."
  :garden    => "Any line will fold, not only the middle one. What hangs over the edge prints nowhere."
  :beetle    => "Four legs will do, and only one head. If the head goes down first, it will be dry in time."
  :vines     => "A copy is only as wet as its source. The first mark down is the first to stop printing."
  :tulip     => "Some marks must stay single. Those can wait until the folding is done."
  :rings     => "The cellarer has watered the ink, and it stays wet for five moves. I call it a gift."
  :fish      => "The tail is only the body over again, if the fold is in the right place."
  :chalice   => "The foot needs one fold, and the bowl needs others. Which should dry first?"
  :daisies   => "Four daisies for the infirmary. Not every petal has to ride every fold."
  :lace      => "The bishop wants lace. The bishop will get three drops of ink."
  :compass   => "Brother Odo would use a ruler, and be here until Lent."
  :heart     => "Thick ink today, and it dries in three. This is not for anyone in particular."
  :window    => "Too much for one dip of the quill. I shall let half of it dry, and begin again on top."
  :knot      => "It has no beginning and no end, which is how I feel about this book."
  :butterfly => "The body first, quickly, so that it sits still while the wings unfold."
  :star      => "Up before the bell for this one. What works across the page also works down it."
  :cross     => "The abbot believes that this took me all winter. Let him."
  :carpet    => "Here ends the book. For pity’s sake, bring the scribe a drink."
}

pub fn Folio.puzzle(self) -> Puzzle {
  claim result.solution.is_playable()

  Puzzle(notation.read(@solution) else panic("a folio's solution is misspelled"))
}

pub fn Folio.number(self) -> Int { Int(self) + 1 }

pub fn Folio.next(self) -> Folio? { Folio.all.get(Int(self) + 1) }
