import test_tabs { open_tab, role }

test "each species is drawn in each gait" with test_tabs {
  expect open_tab("/").count(role(:img)) == 24
}
