# Confetti on Wet Glue

A web page, written in Stet, for making a greeting card with glue and confetti. SPEC.md has the brief.
