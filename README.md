# Photographs for a memorial booklet

An HTTP drop box that fills a memorial booklet's frames with a family's photographs. SPEC.md has the brief.
