# From Ox to Letter
A market town whose written signs wear down through hurried copying. It's a TCP server that players reach with a plain line-by-line client.
