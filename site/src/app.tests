import test_tabs { css, open_tab }

test "crowns are drawn" with test_tabs { expect open_tab("/").count(css(".crown")) == 12 }
