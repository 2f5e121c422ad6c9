# Lookalike

An index of a registry's package names, which finds those that a newcomer could be mistaken for.
It's a library written in Stet, for a Rust service to call.
