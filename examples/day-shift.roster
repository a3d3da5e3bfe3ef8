Ana: operator, checker
Ben: operator
Chloe: operator, checker, QP
Dev: analyst, investigator
Elif: checker, QP
