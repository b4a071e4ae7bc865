# Hive Movement Clearance

Decides whether a load of hives may enter each region on its route. SPEC.md has the brief.
