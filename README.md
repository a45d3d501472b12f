# Tire hotel

A TCP server that tracks the tire sets that a shop stores for its customers between seasons.
