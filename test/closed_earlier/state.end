
2870583097 11045 17 2 5214
