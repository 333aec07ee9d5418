# Cruise Sample Manifests

Splits a cruise's bottle samples among analysis labs, and emails each lab its manifest.
