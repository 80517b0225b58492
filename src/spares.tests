fn Shelf.lend(edit self, core: Int) -> Output { @take_output(core) else panic("none was free") }

test "only so many outputs are lent, until one comes back" {
  var shelf = Shelf { max_loans: 2 }
  (first, _) = (shelf.lend(0), shelf.lend(1))
  expect shelf.take_output(0) is none
  shelf.keep_output(first)
  expect shelf.take_output(1) is not none
  expect shelf.take_output(1) is none
}

test "a core gets its own output back, or else another's" {
  var shelf = Shelf { max_loans: 2 }
  for output in [shelf.lend(0), shelf.lend(1)] {
    shelf.keep_output(Output { ..output, bytes: [u8(output.core)] })
  }

  expect [shelf.lend(1).bytes, shelf.lend(1).bytes] == [[1], [0]]
}
