test "an agenda lists just what's due, newest first" {
  var agenda = Agenda<Int>.new(0), due: List<Int> = [9]
  for (size, item) in [(2, 10), (0, 11), (2, 12)] { agenda.add(size, item) }
  agenda.list_due(2, edit due)
  expect due == [12, 10] and agenda.end() == 3
  agenda.list_due(each(1, 3), edit due)
  expect due == []
}
