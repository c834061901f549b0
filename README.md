# Checkout Rush Warning
A supermarket monitor that uses the people coming through the door to predict checkout lines.
