# Marble Sorter Showdown

An HTTP service for a coding club, as SPEC.md describes.
