
2093557854 37583 48 2 5536
