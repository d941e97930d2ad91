p { margin: 0; }
b { font-weight: 600; }
