# tempering

A fixed-point PID controller that switches relays to melt, cool and hold a vat of chocolate.
