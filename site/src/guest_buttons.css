.whole-guest { --across: 92; --down: 116; --rounding: 18% }
.beckoning { border: 2px dashed #9ff0ff70 }
