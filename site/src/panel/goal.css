.goal p { margin: 0; }
