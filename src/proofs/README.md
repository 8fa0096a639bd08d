# Lemmas
Each file here is a part of the module in src/ that it names, and keeps that module's lemmas out of the way of its code. The proofs/ folder at the project's top is another thing, which AGENTS.md describes.

A spec function may live here if only lemmas, invariants, proof steps and other spec functions name it, as with `count_from` and `Reading.is_reached`. One that a `proved require` or a type's claim names has to stay beside its code, or publishing reports a malformed claim. `stet prove` doesn't notice that, so run slow/publish.sh after you move one.

The claims that README.md relies on stay out of here too, with the spec functions that they name, so that a reader finds them.
