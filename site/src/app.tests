import test_tabs { open_tab, role }

test "every room is shown" with test_tabs { expect open_tab("/").count(role(:img)) == 12 }
