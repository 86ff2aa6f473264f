.progress { font-variant-numeric: tabular-nums; }
