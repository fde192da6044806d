// The ids of the elements that are focused or scrolled to.

pub fn cell_id(column: Int, row: Int) -> HtmlName { "cell-{column}-{row}" }

pub fn row_id(row: Int) -> HtmlName { "row-{row}" }
