.mugs { display: inline-flex; flex: none }
img { width: 1.5em; height: 1.5em }
.missing { filter: grayscale(1); opacity: 0.2 }
