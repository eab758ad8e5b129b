
980656556 10952 24 2 4525
