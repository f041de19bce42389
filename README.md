# Mail Filter Workbench

A TCP server where you upload mail sorting rules, try them against sample messages, and activate a version only after seeing what it would change.
