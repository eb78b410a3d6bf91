# The Town Without Streets

A building game for two to five players, served over TCP to any line-by-line client.
