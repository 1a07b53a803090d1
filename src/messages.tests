test "a message is written on one line" {
  reply = ToEditor.reply(Reply { id: :valid(7), status: :refused, reason: "a\nb" })
  expect to_lines([reply]) == `{"type":"reply","id":7,"status":"refused","reason":"a\nb"}` + "\n"
}
