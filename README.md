# Repricing with price ladders

An HTTP service that reprices a shop's catalog in bulk. SPEC.md describes it, and NOTES.md lists its
rules.
