// What can be done or found out with a mouse can be with a keyboard too.
import test_tabs { css, role, wait }
import ./sorter { counts, curves, lower_trough, open_mixture, open_overlap, slider }

with test_tabs

test "Enter goes from a handle to its voltage, and back" {
  tab = open_mixture()
  tab.press_in(slider(lower_trough), "enter")
  expect tab.is_focused("Handle voltage")
  tab.type("Handle voltage", "-127.9")
  tab.press("enter")
  expect counts(tab) == [6, 0, 6] and tab.is_focused(slider(lower_trough))
}
