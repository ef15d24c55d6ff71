# Keeping a Seed Variety

An HTTP service for a seed saving game, which SPEC.md describes.
