# Grain Bin Shrink Ledger

An HTTP service that tracks the grain in a country elevator's bins, as SPEC.md describes.
