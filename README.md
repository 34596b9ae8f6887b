# causes

A Stet package that draws cases from a network of conditional probability tables.
