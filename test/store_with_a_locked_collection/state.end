
3987486051 14981 30 2 4673
