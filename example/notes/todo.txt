Ask the board about next year.
