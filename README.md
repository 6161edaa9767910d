# haul

Simulates roadside stations that pass each haul truck's running trip analysis ahead along its route.
SPEC.md has the brief, and NOTES.md the rules.
