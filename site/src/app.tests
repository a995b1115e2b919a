import test_tabs { css, open_tab }

with test_tabs

test "the street has twelve signs to give" { expect open_tab("/").count(css(".thumbnail")) == 12 }
