import ./samples { line }

// The proofs are about calls that return, so this shows that they do.
test "the proved round trips run to their end, on a poster whose color is still arriving" {
  var circus = Circus([])
  circus.apply(:draw([line(100, 200, 400, 200)]))
  while circus.poster.ink.tones.all(tones => tones.sum() == 0) { circus.advance(100) }

  before = copy circus.poster
  shortcut = Change.draw([line(800, 300, 900, 300, width: 28.0)])
  undo_is_exact(edit circus, shortcut, [
    :wait(900),
    :spurt(Hurry()),
    :change(:retouch(0, :remove)),
    :change(:clear),
    :change(:undo),
    :wait(900),
    :change(:redo),
    :change(shortcut),
  ])
  expect circus.poster.strokes == before.strokes and circus.poster.ink == before.ink
  redo_is_exact(edit circus, [:wait(900), :spurt(Hurry()), :change(:undo)])
  expect circus.poster.strokes == before.strokes and circus.poster.ink == before.ink
}
