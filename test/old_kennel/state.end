
2138827321 13706 15 4 8179
