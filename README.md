# But You Gave Them One

A guest services game for the terminal, in which every favor you grant becomes a precedent.
