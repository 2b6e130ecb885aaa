# Accumulating roller conveyor

A TCP server that plays a roller conveyor, for testing warehouse control software.
