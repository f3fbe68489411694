# Calling Strokes Through the Rapid
A library for a C++ trainer, which carries a flexible raft and its slow crew through a rapid. See SPEC.md.
