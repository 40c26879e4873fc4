.gap { --across: 68; --down: 50 }
.sideways { --across: 54; --down: 76 }
