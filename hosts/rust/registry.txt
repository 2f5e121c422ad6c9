# name NAME OWNER POPULARITY
name serde_json ann 900000
name requests bob 750000
name react cat 500000
name fast-yaml-parser dan 120
name left-pad dan 4000
name crossenv mal 700

# retired NAME UNIX_SECONDS
retired left-pad 1458604800

# closed OWNER UNIX_SECONDS
closed mal 1501545600

# exception NAME NAME
exception preact react
