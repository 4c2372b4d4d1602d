/* A dialog that a table's cell draws would otherwise take that cell's alignment. */
form { text-align: start; white-space: normal }
