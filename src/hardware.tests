import ./samples { desk }

const sparse = Hardware { board: "b", cpu: "c", gpu: "g", memory: "m" }

expect similarity(desk, Hardware { ..desk, board: "new" }) == 73
expect similarity(desk, Hardware { ..desk, disk: "new" }) == 80
expect similarity(desk, Hardware { ..desk, gpu: none }) == 86

// The worst single change is exactly at the threshold.
expect similarity(sparse, Hardware { ..sparse, board: "new" }) == 60

// A new board often comes with a new network adapter.
expect are_similar(desk, Hardware { ..desk, board: "new", network: "new" })
expect not are_similar(desk, Hardware { ..desk, board: "new", disk: "new" })

// A label counts only for its own part.
expect similarity(sparse, Hardware { board: "c", cpu: "g", gpu: "m", memory: "b" }) == 0

test "similarity is the same in both directions" (a: Hardware, b: Hardware) {
  expect similarity(a, b) == similarity(b, a)
}

test "hardware needs four labels that aren't empty" {
  expect json.try_decode<Hardware>(`{"board":"b","cpu":"c","gpu":"g","memory":"m"}`) == sparse
  expect json.try_decode<Hardware>(`{"board":"b","cpu":"c","gpu":"g"}`) is none
  expect json.try_decode<Hardware>(`{"board":"b","cpu":"c","gpu":"g","memory":""}`) is none
}
