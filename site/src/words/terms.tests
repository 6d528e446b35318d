expect (monday_of(1), friday_of(1), friday_of(12)) == ("6 January", "10 January", "28 March")
expect [listed(["A1"]), listed(["A1", "B1"])] == ["A1", "A1 and B1"]
expect listed(["A1", "B1", "C1"]) == "A1, B1 and C1"

test "the tone changes at 20, 35 and 60" {
  expect [tone_of(19), tone_of(20), tone_of(34)] == [:hint, :minor, :minor]
  expect [tone_of(35), tone_of(59), tone_of(60)] == [:serious, :serious, :critical]
}
