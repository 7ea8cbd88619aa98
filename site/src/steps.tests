import ./helpers { SmallMove, on_small_page }

type Press = make(SmallMove) | keep_first(helpers.Quarter) | undo | redo

// The model has a draft for everything that Undo or Redo can reach, and a place among them.
test "Undo and Redo walk through the moves that were found, and then the tab's own steps" (
  found: List<SmallMove>,
  presses: List<Press>,
) {
  var draft = Draft { size: 4, fresh: 3, moves: found.map(on_small_page) }, steps = Steps()
  var timeline = List.filled_by(found.size + 1, count => draft.rewound(count)), now = found.size
  for press in presses {
    var next = draft
    match press {
      :make(move) => next.moves.push(on_small_page(move))
      :keep_first(count) => next.moves.truncate(count)
      :undo => {
        expect steps.undo(edit draft) == (now > 0)
        now = max(now - 1, 0)
      }
      :redo => {
        expect steps.redo(edit draft) == (now < timeline.size - 1)
        now = min(now + 1, timeline.size - 1)
      }
    }

    if press is :make(_) | :keep_first(_) {
      steps.change(edit draft, next)
      if next != timeline[now] {
        now += 1
        timeline = timeline[..now] + [next]
      }
    }

    expect draft == timeline[now]
    expect steps.can_undo(draft) == (now > 0) and steps.can_redo() == (now < timeline.size - 1)
  }
}

test "Undo reaches clean paper, and Redo comes back, past the steps that a tab remembers" {
  var draft = Draft { size: 4, fresh: 3 }, steps = Steps()
  for at in 0..1100 {
    steps.change(edit draft, Draft { ..draft, moves: draft.moves + [helpers.ink(at % 4, at % 3)] })
  }

  played = draft
  for left in reverse 0..1100 {
    expect steps.undo(edit draft) and draft == played.rewound(left)
  }

  for made in 1..=1100 {
    expect steps.redo(edit draft) and draft == played.rewound(made)
  }
}
