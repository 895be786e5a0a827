// A finger's taps on the buttons, switches and cells.
