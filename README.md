# movable_parts

A map over nested paths that tracks which parts of a structured value are present, taken or lent out, and explains why a part can't be used.
