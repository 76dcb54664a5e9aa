# fieldmap

A table that maps old fixed-width record fields to new ones, and shows on sample records what each
conversion would cut off, merge or lose.
