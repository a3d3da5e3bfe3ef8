# Making and releasing one batch of tablets.
step weigh: operator
step verify weighing: checker
step compress: operator
step assay: analyst

choice assay result
  option passes
  option fails
    step investigate: investigator
    step retest: analyst
    different assay: investigate, retest
end

step close record: operator, checker
step release: QP

different weigh, verify weighing
same compress, close record
different release: verify weighing, close record
