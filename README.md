# tinytables

A Stet package that learns a board evaluation from self-play, using small pattern tables.
