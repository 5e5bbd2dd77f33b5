# shelf

Finds the categories behind inconsistently nested advice folders, and browses by any of them.
