# Escalator Drive Combinations

An HTTP service on Postgres that finds motor, gearbox and brake combinations for escalators.
