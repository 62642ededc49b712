# remap
Learns how to reshape nested records from a few input and output pairs, and points out where the examples allow more than one mapping.
