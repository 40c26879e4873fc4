import test_tabs { css, open_tab }

with test_tabs

test "the crowd is drawn" { expect open_tab("/").count(css(".guest")) == 36 }
