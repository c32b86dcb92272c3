# Filling the Chairlifts

A command that circulates parties of skiers around a resort, to test whether singles lanes and gate rules fill chairs or merely move the queues.
