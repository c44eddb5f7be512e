test "r's message has each count in its place, or says that nothing has changed" {
  expect read_again(Changes { added: 1, changed: 2000, gone: 3 }, Losses {}, 0)
    == "Read again: 1 new, 2,000 changed, 3 gone"
  expect read_again(Changes {}, Losses {}, 0) == "Read again: nothing has changed"
}
