# Near-miss product reports

An HTTP service for frequency coordinators, which SPEC.md describes.
