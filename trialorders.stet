// Builds trial lists for a study that balance what follows what.
