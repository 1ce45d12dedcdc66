/* The dialog may be drawn inside a table's cell, and would inherit these from it. */
.declining { white-space: normal; text-align: start }
