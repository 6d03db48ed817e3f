// The rallies that were kept in this browser and couldn't be read.
