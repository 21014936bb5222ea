pub fn expand(stretches: [Stretch]) -> List<Token> {
  stretches.flat_map(stretch => {
    stretch.tokens + List.filled(stretch.repeats, stretch.final_token())
  })
}

test "a long run is stored once, even if it comes in pieces" {
  var stretches = List<Stretch>()
  append(edit stretches, [1, 2, 2] + List.filled(70, u32(3)))
  append(edit stretches, [3, 3, 4, 4])
  append(edit stretches, [5])
  expect stretches == [Stretch { tokens: [1, 2, 2, 3], repeats: 71 }, Stretch { tokens: [4, 4, 5] }]
}

test "the stretches hold just the tokens that were added" (pieces: List<List<(Bool, u8)>>) {
  var stretches = List<Stretch>(), all = List<Token>()
  for runs in pieces {
    tokens = runs.flat_map(((is_one, size)) => List.filled(size % 80, u32(Int(is_one))))
    append(edit stretches, tokens)
    all.extend(tokens)
  }

  expect expand(stretches) == all
}
