// Turns a shared machine's track into a bill for the ground that it worked in each member's fields.
