.gap { --across: 68; --down: 50; --rounding: 40% }
.sideways { --across: 54; --down: 76 }
