const sample = `
  {"ok":false,"lines":[{"message":"","cases":[
    {"choices":["a"],"results":["1"],"ending":"finished","work":230,"peak_bytes":64},
    {"choices":["b"],"results":["PANIC"],"ending":"broken","work":0,"peak_bytes":0}]}]}
  `

test "a choice has a count only if it ran to its end" {
  expect of_choices(sample, ["a"]) == [Count { work: 230, peak_bytes: 64 }]
  expect of_choices(sample, ["a", each("b", "c")]) fails Uncounted { .. }
}
