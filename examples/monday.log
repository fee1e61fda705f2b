# Line 2, Monday morning
400.4
398.9
401.7
395.6
399.2
398.3
395.1
397.4
393.8
396.5
