# Pasture Fence Planner

A full-screen terminal program for planning the fences of a farm. SPEC.md says what it's to do.
