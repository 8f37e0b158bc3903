# glyphdedup
A Stet package that finds the glyphs of a font that have the same outline. SPEC.md describes it.
