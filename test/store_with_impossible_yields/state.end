
1573993034 6724 5 3 6429

