const leave = Section { id: "1", title: "Leave", text: "25 days" }
const hours = Section { id: "2", title: "Hours", text: "38 a week" }

test "new, reworded and removed topics are flagged" {
  expect between([leave], [Section { ..leave, text: "28 days" }, hours]) == [
    Change { id: "1", title: "Leave", before: "25 days", after: "28 days" },
    Change { id: "2", title: "Hours", before: none, after: "38 a week" },
  ]
  expect between([leave, hours], [hours])
    == [Change { id: "1", title: "Leave", before: "25 days", after: none }]
}

test "a topic that's moved or renamed isn't flagged" {
  expect between([leave, hours], [hours, Section { ..leave, title: "Time off" }]).is_empty()
}

test "a topic that has gone is flagged even if another has taken its title" {
  expect between([leave, hours], [Section { ..hours, title: "Leave" }])
    == [Change { id: "1", title: "Leave", before: "25 days", after: none }]
}
