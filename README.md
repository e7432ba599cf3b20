# Container numbers from misreads

A TCP server that combines noisy camera readings from a port gate's lanes into one checked number for each shipping container, or asks for a clerk.
