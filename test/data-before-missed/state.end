
2016516220 2154 5 2 1926
