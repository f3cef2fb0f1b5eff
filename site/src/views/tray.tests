import test_tabs { css, open_tab }
import ../helpers { open_chapter }

with test_tabs

test "a piece's card shows its shape, and the hours when it's wanted" {
  tab = open_tab("/")
  roles = ["body", "leaf", "seat", "spring"]
  expect roles.map(role => tab.count(css("[data-kind=mattress] .shape .{role}"))) == [1, 1, 1, 1]
  expect roles.map(role => tab.count(css("[data-kind=table] .shape .{role}"))) == [1, 1, 2, 0]

  // Ada sleeps from 22:45 to 07:00, and once Dev has come, he takes over from 08:15 to 14:45.
  expect tab.count(css("[data-kind=futon] .hours rect")) == 1
  expect tab.count(css(`[data-kind=futon] .hours rect[x="285"][width="495"]`)) == 1
  open_chapter(tab, 3)
  expect tab.count(css(`[data-kind=futon] .hours rect[x="855"][width="390"]`)) == 1
}
