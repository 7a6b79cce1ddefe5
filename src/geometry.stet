// Points and shapes on the lines between a grid's cells.

// The top left corner of the cell in column x of row y. x grows to the right, and y downward.
pub data Point { x: Int, y: Int }
