"fixes[2]": fix 2 breaks a rule: its id is repeated
"fixes[1]": fix 2 breaks a rule: it isn't based on a field that it sets
"fixes[2]": fix 3 breaks a rule: its id is above last_id
1,Zed,open
8,Bo,closed
fix 1 is held: row 0 may be another record: name is "Zed" instead of "Ann"
fix 2 is applied
fix 3 is missing
