# flatten

Smooths a reference photograph into flat areas with crisp edges, as SPEC.md describes.
