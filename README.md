# clipper
A Stet package that trims batches of triangles against planes. SPEC.md describes it, and NOTES.md lists its rules.
