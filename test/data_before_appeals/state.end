
945916846 3786 18 2 1780
