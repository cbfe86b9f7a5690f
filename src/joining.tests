fn call(body_bytes: Size, needs: [Size], joining: Joining = :alone) -> Call {
  Call { needs: copy needs, head_bytes: 100, body_bytes, joining }
}

fn outline(calls: [Call]) -> List<Text> {
  join(calls).transfers.map(transfer => "{transfer.bytes} {transfer.needs}")
}

test "a batch has one head, and waits for all that its calls need" {
  calls = [
    call(1, []),
    call(2, []),
    call(4, [0], :batched),
    call(8, [1, 0], :batched),
    call(16, [3]),
  ]
  expect outline(calls) == ["101 []", "102 []", "112 [0, 1]", "116 [2]"]
}

test "an embedded call makes its host wait for its other needs" {
  calls = [call(1, []), call(2, []), call(4, [0, 1], :embedded), call(8, [2])]
  expect outline(calls) == ["101 []", "106 [0]", "108 [1]"]
}

test "a whole chain can be embedded in its first call" {
  expect outline([call(1, [], :embedded), call(2, [0], :embedded), call(4, [1], :embedded)])
    == ["107 []"]
}

test "one changed part makes a joined response be sent whole" {
  unchanged = Call { ..call(50, [], :batched), is_modified: false }
  expect outline([unchanged, unchanged]) == ["100 []"]
  expect outline([unchanged, call(1, [], :batched)]) == ["151 []"]
}

test "a joined response is required if any part is" {
  extra = Call { ..call(1, [], :batched), is_required: false }
  expect join([extra, call(1, [], :batched)]).transfers[0].is_required
  expect not join([extra, extra]).transfers[0].is_required
}

test "a joined response is cached only if every part is" {
  fresh = Call { ..call(1, [], :batched), is_cached: true }
  expect join([fresh, fresh]).transfers[0].is_cached
  expect not join([fresh, call(1, [], :batched), fresh]).transfers[0].is_cached
}
