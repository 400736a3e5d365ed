# One Dosa, Six Placemats

Draws one dosa spiral for a pen plotter, so wide that it runs across a placemat for every guest.
