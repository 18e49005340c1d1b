# Prints a square grid with a route between every two nodes, along the row and then the column.
# As a mesh it's free of cycles. With wrap=1 it's a torus, whose rows and columns are rings.
#
#     awk -v side=8 -v wrap=1 -f grid.awk

function toward(from, to) {
  if (!wrap) return from < to ? from + 1 : from - 1
  return (from + ((to - from + side) % side <= side / 2 ? 1 : side - 1)) % side
}

function route(x, y, to_x, to_y,    line) {
  line = "route " x "," y
  while (x != to_x) { x = toward(x, to_x); line = line " " x "," y }
  while (y != to_y) { y = toward(y, to_y); line = line " " x "," y }
  print line
}

BEGIN {
  for (y = 0; y < side; y++) for (x = 0; x < side; x++) {
    if (x + 1 < side || (wrap && side > 2)) print "link", x "," y, (x + 1) % side "," y
    if (y + 1 < side || (wrap && side > 2)) print "link", x "," y, x "," (y + 1) % side
  }

  for (a = 0; a < side * side; a++) for (b = 0; b < side * side; b++) {
    if (a != b) route(a % side, int(a / side), b % side, int(b / side))
  }
}
