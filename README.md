# Forwarding Without Gridlock

`gridlock` checks a network of forwarding threads for circular buffer waits, adds escape lanes, and
runs the result under heavy traffic.
