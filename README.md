# Old Car Wiring Check

`wirecheck` tries a classic car's wiring plan under different switch positions.
