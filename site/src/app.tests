import test_tabs { css, open_tab }

test "each specimen has five arms" with test_tabs { expect open_tab("/").count(css(".arm")) == 50 }
