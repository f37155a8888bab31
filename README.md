# fieldbill

Turns a shared farm machine's track into a bill for the ground that it worked in each member's
fields. It's a library written in Stet, for a program in Rust to call.
