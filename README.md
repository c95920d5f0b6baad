# Pallet stacking planner

A library that tells a warehouse packer where each carton goes, so the stack stays supported,
nothing gets crushed and deliveries come off in order. NOTES.md has the rules that it keeps.
