# Four threads in a ring, with one slot in each direction.
link north east
link east south
link south west
link west north

# Each sends clockwise to the one opposite, which closes a circle of waits.
route north east south
route east south west
route south west north
route west north east

# This route takes no part in the circle, so it gets no escape lanes.
link west logger 4
route south west logger
